// Decides which pages are due, as windows shake and close. Windows go by their numbers, which are
// in the order that they were watched, even if the clock is set back.
import ./pages { EpisodeId, Page }
import ./quorum { Alert }

pub type Count = Int where it >= 1, "must be at least 1"

pub data Policy { clear_after: Count, remind: Duration }

pub shared port Episodes = Tracker { shake, finish, abandon, rewind }

// A window's number and its start.
pub data Mark { number: Int, start: Moment }

type Episode {
  id: EpisodeId,
  is_open: Bool = true,
  announced: Mark?,  // the window of the last onset or reminder, unless that was given up
}

pub type Tracker { latest: Episode? = none, rewound_to: Mark? = none }

pub fn Tracker.new() -> Tracker { Tracker {} }

pub type Decision = send(Page) | hold(EpisodeId)

// A window has just reached the quorum.
fn Tracker.shake(edit self, policy: Policy, number: Int, take alert: Alert) -> Decision {
  mark = Mark { number, start: alert.window.start }
  if edit @latest is some(episode) and episode.is_open {
    if episode.announced is some(last) and time_between(last, mark, @rewound_to) < policy.remind {
      return :hold(episode.id)
    }

    episode.announced = mark
    return :send(Page { news: :reminder(alert), episode: episode.id })
  }

  id = EpisodeId { number, onset: alert.window }
  @latest = Episode { id, announced: mark }
  :send(Page { news: :onset(alert), episode: id })
}

// A window from before a rewind may seem to lie far ahead, which mustn't put reminders off.
fn time_between(from: Mark, to: Mark, rewound_to: Mark?) -> Duration {
  if rewound_to is some(first) and from.number < first.number <= to.number {
    to.start - min(from.start, first.start)
  } else {
    to.start - from.start
  }
}

// A page is no longer being sent.
fn Tracker.finish(edit self, page: Page, is_confirmed: Bool) {
  edit episode = @latest else return
  if page.episode != episode.id { return }

  if page.news is :onset(alert) | :reminder(alert) {
    if not is_confirmed and episode.announced?.start == alert.window.start {
      episode.announced = none
    }
  }
}

// Ends the open episode with no clear, and returns it.
fn Tracker.abandon(edit self) -> EpisodeId? {
  edit episode = @latest else return none
  if replace(edit episode.is_open, false) { episode.id } else { none }
}

// Begins again from the window `first`, and returns the episode that this leaves unfinished.
fn Tracker.rewind(edit self, first: Mark) -> EpisodeId? {
  @rewound_to = first
  @abandon()
}
