// Decides which pages are due, as windows shake and close. Windows go by their numbers, which are
// in the order that they were watched, even if the clock is set back.
import tasks
import ./last_run { LastRun }
import ./pages { EpisodeId, Page }
import ./quorum { Alert, Summary }
import ./rows { Lineup, Row }

pub type Count = Int where it >= 1, "must be at least 1"

pub data Policy { clear_after: Count, remind: Duration, escalate: Int?, blind_after: Count? }

pub shared port Episodes = Tracker {
  shake,
  escalate,
  close,
  is_withdrawn,
  finish,
  stop,
  abandon,
  rewind,
}

// This is woken as an episode opens.
pub const opened = tasks.Notify.new()

// A window's number and its start.
pub data Mark { number: Int, start: Moment }

// A cleared episode has the number of the window that its clear is for.
type Stage = open | cleared(at: Int) | unfinished

type Episode {
  id: EpisodeId,
  stage: Stage = :open,
  has_escalated: Bool = false,
  announced: Mark?,  // the window of the last onset or reminder, unless that was given up
  last_shaking: Int,  // the highest number of a shaking window
  shaken_sites: Set<Text> = Set(),  // in the shaking windows that have been judged
  calm: Row = Row.new(),
  sending: Size = 1,  // how many of its onset, reminders and escalation are still being sent
}
  claim every summary in @calm.members { rules_out_quorum(summary, @shaken_sites) }

// Enough sites reported to see a quorum, and there'd be none even if the lost sites were shaking.
spec fn rules_out_quorum(summary: Summary, shaken_sites: Set<Text>) -> Bool {
  spec lost = summary.silent.filter(site => shaken_sites.has(site))
  (summary.shaking + lost).size < summary.rule.quorum <= summary.reporting
}

pub type Tracker {
  latest: Episode? = none,
  rewound_to: Mark? = none,
  lineup: Lineup = Lineup.new(),
  blind: Row = Row.new(),
  is_stopping: Bool = false,
  last_run: LastRun,
}
  claim every summary in @blind.members { summary.reporting < summary.rule.quorum }

pub fn Tracker.new(last_run: LastRun) -> Tracker { Tracker { last_run } }

pub type Decision = send(Page) | hold(EpisodeId)

// A window has just reached the quorum.
fn Tracker.shake(edit self, policy: Policy, number: Int, take alert: Alert) -> Decision {
  // It's in an open episode, whose calm has to begin again after it.
  claim @latest is some(now)
    and now.stage is :open
    and now.calm.size == 0
    and now.last_shaking >= number
  claim if old @latest is some(was) and was.stage is :open {
    @latest is some(now)
      and now.id == was.id
      and now.last_shaking >= was.last_shaking
      and now.has_escalated == was.has_escalated
      and now.shaken_sites == was.shaken_sites
  } else {
    result is :send(page) and page.news == :onset(old alert) and page.episode == @latest?.id
  }

  // Shaking is only kept from people while they have, or may yet get, a recent page about it.
  claim if result is :hold(_) {
    (old @latest)?.announced is some(last) and (old alert).window.start - last.start < policy.remind
  }

  claim @latest?.announced
    == if result is :send(_) {
      some(Mark { number, start: (old alert).window.start })
    } else {
      (old @latest)?.announced
    }

  mark = Mark { number, start: alert.window.start }
  if edit @latest is some(episode) and episode.stage is :open {
    // If people may have had an all-clear since the latest shaking, they have to hear of this.
    may_be_cleared =
      @last_run.may_have_cleared_between(episode.last_shaking, number, policy.clear_after)
    episode.last_shaking = max(episode.last_shaking, number)
    episode.calm = Row.new()
    if not may_be_cleared
        and episode.announced is some(last)
        and time_between(last, mark, @rewound_to) < policy.remind {
      return :hold(episode.id)
    }

    episode.announced = mark
    episode.sending += 1
    return :send(Page { news: :reminder(alert), episode: episode.id })
  }

  id = EpisodeId { number, onset: alert.window }
  @latest = Episode { id, announced: mark, last_shaking: number }
  opened.wake_all()
  :send(Page { news: :onset(alert), episode: id })
}

// A window from before a rewind may seem to lie far ahead, which mustn't put reminders off.
fn time_between(from: Mark, to: Mark, rewound_to: Mark?) -> Duration {
  if rewound_to is some(first) and from.number < first.number <= to.number {
    to.start - min(from.start, first.start)
  } else {
    to.start - from.start
  }
}

// A shaking window has just reached --escalate.
fn Tracker.escalate(edit self, take alert: Alert) -> Page? {
  claim (old @latest)?.has_escalated == (result is none) and @latest?.has_escalated == true

  edit episode = @latest else panic("a window reaches the quorum first, which opens an episode")
  if episode.has_escalated { return none }

  episode.has_escalated = true
  episode.sending += 1
  Page { news: :escalation(alert), episode: episode.id }
}

// A window has closed. Judges those that no longer wait for an earlier one, and returns their
// pages.
fn Tracker.close(edit self, policy: Policy, number: Int, take summary: Summary) -> List<Page> {
  @lineup.add(number, summary)
  var due = List<Page>()
  while @lineup.pop() is some((next, closed)) {
    if @judge(policy, next, closed) is some(page) { due.push(page) }
  }

  due
}

fn Tracker.judge(edit self, policy: Policy, number: Int, summary: Summary) -> Page? {
  // An episode ends here exactly if it gets a clear, which rests on a calm row up to this window.
  spec is_clear = result?.news is some(:clear(_))
  claim is_clear
    == ((old @latest)?.stage is some(:open) and @latest is some(after) and after.stage is not :open)
  claim if is_clear {
    @latest is some(ended)
      and ended.calm.members.size >= policy.clear_after
      and ended.calm.members.last() == summary
      and ended.sending == 0
  }

  claim if @latest is some(now) and now.stage is :open {
    now.calm.size < policy.clear_after or now.sending > 0
  }

  // A run that's stopping can't see whether the ground shakes again, so it ends no episode.
  claim if old @is_stopping { not is_clear }

  // No window joins a calm row unless it's later than the latest shaking one.
  claim if old @latest is some(was) and was.stage is :open and number <= was.last_shaking {
    @latest?.calm.size == 0
  }

  // A blind page goes out exactly as this window brings the blind row to its size.
  claim (result?.news is some(:blind(_)))
    == (policy.blind_after is some(size) and @blind.members.size == size)
  claim if summary.reporting < summary.rule.quorum {
    @blind.size == 0 or @blind.members.last() == summary
  } else {
    @blind.size == 0
  }

  // A window from before a rewind counts toward no row.
  is_current = @rewound_to is not some(first) or number >= first.number
  if is_current and summary.is_blind() { @blind.extend(summary) } else { @blind = Row.new() }

  var open: EpisodeId? = none
  if edit @latest is some(episode) and episode.stage is :open {
    open = episode.id
    may_join_row = is_current and number > episode.last_shaking and not @is_stopping
    if episode.judge(policy, summary, may_join_row) {
      episode.stage = :cleared(number)
      return Page { news: :clear(summary), episode: open }
    }
  }

  if policy.blind_after is not some(needed) or @blind.size != needed { return none }
  Page { news: :blind(summary), episode: open }
}

// Takes the next window into account, and returns whether the episode is due its clear.
fn Episode.judge(edit self, policy: Policy, summary: Summary, may_join_row: Bool) -> Bool {
  // No site that shook in a shaking window is forgotten.
  claim every site in old @shaken_sites { @shaken_sites.has(site) }
  claim if summary.shaking.size >= summary.rule.quorum {
    every site in summary.shaking { @shaken_sites.has(site) }
  }

  if not may_join_row or not is_calm(summary, @shaken_sites) {
    @calm = Row.new()
    if summary.shaking.size >= summary.rule.quorum { @shaken_sites.extend(summary.shaking) }
    return false
  }

  @calm.extend(summary)
  @calm.size >= policy.clear_after and @sending == 0
}

// An eruption can destroy the very stations that felt it, so their silence counts as shaking.
fn is_calm(summary: Summary, shaken_sites: Set<Text>) -> Bool {
  lost = summary.silent.count(site => shaken_sites.has(site))
  not summary.is_blind() and summary.shaking.size + lost < summary.rule.quorum
}

// Whether this is a clear, and a quorum has shaken since, or may have without this run's knowing.
fn Tracker.is_withdrawn(self, page: Page) -> Bool {
  claim if @is_stopping { result == (page.news is :clear(_)) }

  if page.news is not :clear(_) { return false }
  if @is_stopping or page.episode != @latest?.id { return true }
  @latest?.stage is some(:cleared(number)) and @last_run.may_have_watched_past(number)
}

// A page is no longer being sent.
fn Tracker.finish(edit self, page: Page, is_confirmed: Bool) {
  // No window is held on the strength of a page that was given up.
  claim if not is_confirmed
      and page.episode == @latest?.id
      and page.news is :onset(alert) | :reminder(alert) {
    @latest?.announced?.start != alert.window.start
  }

  edit episode = @latest else return
  if page.episode != episode.id { return }

  match page.news {
    :onset(alert) | :reminder(alert) => {
      episode.sending -= 1
      if not is_confirmed and episode.announced?.start == alert.window.start {
        episode.announced = none
      }
    }
    :escalation(_) => episode.sending -= 1
    :plain(_) | :clear(_) | :blind(_) => {}
  }
}

// The run has had its signal to stop. From now on no episode ends, and every clear is withdrawn.
fn Tracker.stop(edit self) { @is_stopping = true }

// Ends the open episode with no clear, and returns it.
fn Tracker.abandon(edit self) -> EpisodeId? {
  edit episode = @latest else return none
  if episode.stage is not :open { return none }

  episode.stage = :unfinished
  episode.id
}

// Begins again from the window `first`, and returns the episode that this leaves unfinished.
fn Tracker.rewind(edit self, first: Mark) -> EpisodeId? {
  @rewound_to = first
  @blind = Row.new()
  @abandon()
}
