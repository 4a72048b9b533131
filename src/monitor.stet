// Watches one window after another, and pages for those that reach the quorum.
import client
import queue
import semaphore { Semaphore }
import tasks
import tls { Tls }
import web { Http }
import ./episodes { Episodes, Mark, Policy, Tracker }
import ./event_ids { EventIds }
import ./gateway { Gateway }
import ./gathering { Milestone }
import ./handshakes
import ./last_run { LastRun }
import ./log
import ./network { Network }
import ./pager { History, Pager, Resends }
import ./pages { EpisodeId, Page }
import ./quorum { Alert, Rule, Summary }
import ./windows { Schedule, Window }

// A sleep doesn't notice a suspend or a change of the clock, so the clock is read this often.
const longest_sleep = 1s

// How long a page is still resent once the monitor is stopping.
pub const last_chance = 10s

// Whether new connections to the gateway may be rationed, and the least --handshakes that stops it.
pub type Rationing = off | on(needs: i128)

pub data Monitor {
  network: Network,
  schedule: Schedule,
  rule: Rule,
  ids: EventIds,
  gateway: Gateway,
  rationing: Rationing,
  pager: Pager,
  keep_paging: Duration,
  max_resends: Size,  // at one time
  policy: Policy?,    // none for a run without episodes
} where ids.network == network.name

shared port Run = Progress {
  planned,
  plan,
  open_window,
  opened,
  note_page,
  note_confirmation,
  note_withdrawal,
  unconfirmed,
}

type Progress { next_window: Window, opened_windows: Int = 0, unconfirmed_pages: Int = 0 }

fn Progress.planned(self) -> Window { @next_window }
fn Progress.plan(edit self, window: Window) { @next_window = window }
fn Progress.open_window(edit self) { @opened_windows += 1 }
fn Progress.opened(self) -> Int { @opened_windows }
fn Progress.note_page(edit self) { @unconfirmed_pages += 1 }
fn Progress.note_confirmation(edit self) { @unconfirmed_pages -= 1 }
fn Progress.note_withdrawal(edit self) { @unconfirmed_pages -= 1 }
fn Progress.unconfirmed(self) -> Int { @unconfirmed_pages }

// Runs until it's canceled, finishes the windows that are being gathered, and returns how many
// pages the pager never confirmed. Each window has a task of its own, so one that's still open
// never holds up the next.
pub fn Monitor.run(self) -> Int {
  // These stop every task while nobody reads them. The pool behind Http is told not to log.
  claim never uses Log except [Http]
  claim never uses Stdout

  // Only the lines about stations and resends may be crowded out, and none about the run's windows.
  claim never uses log.detail except [gathering.gather, Pager.send_until_confirmed]

  began = Clock.now()
  first = @schedule.first_open(began)
  log.event(
    "started window={first.start} sites={@network.site_count} stations={@network.stations.size}"
  )
  if @rationing is :on(needs) { log.event("rationed needs={needs}") }

  with Run = Progress { next_window: first },
      Resends = Semaphore.new(@max_resends),
      Episodes = Tracker.new(LastRun.before(began, first)) {
    tasks.workers(
      max_tasks: tasks.unlimited,
      () => @wait_for_window(),
      ((number, window)) => @watch(number, window),
    )
    @log_unfinished(Episodes.abandon())
    log.event("stopped unwatched_from={Run.planned().start} unconfirmed={Run.unconfirmed()}")
    Run.unconfirmed()
  }
}

fn Monitor.log_unfinished(self, left_open: EpisodeId?) {
  if left_open is some(episode) {
    log.event("unfinished {@ids.logged_episode(episode, @rule)}")
  }
}

// Returns the next window and its number once it has ended, or :done at a stop.
fn Monitor.wait_for_window(self) -> tasks.Next<(Int, Window)> {
  var now = Clock.now()
  loop {
    (number, planned) = (Run.opened(), Run.planned())
    last_seen = replace(edit now, Clock.now())
    match @schedule.step(planned, last_seen, now) {
      :wait(time) => if tasks.sleep(min(time, longest_sleep)) is not :woke {
        log.event("stopping once the open windows and alerts are done")
        return :done
      }
      :gather => {
        Run.plan(@schedule.window_at(planned.end))
        Run.open_window()
        return :ok((number, planned))
      }
      :skip_to(window) => {
        log.event("skipped from={planned.start} to={window.start}: those deadlines have passed")
        Run.plan(window)
      }
      :back_to(window) => {
        log.event("rewound from={planned.start} to={window.start}: the clock was set back")
        @log_unfinished(Episodes.rewind(Mark { number, start: window.start }))
        Run.plan(window)
      }
    }
  }
}

// Each page has a task of its own, so it waits neither for the stations nor for another page.
fn Monitor.watch(self, number: Int, window: Window) {
  _ = queue.Queue<Page>.new(Milestone.all.size).with_handle(
    outbox => tasks.all(
      () => {
        summary = @gather(window, (milestone, alert) => {
          page = @page_for(number, milestone, alert) else return
          if not queue.try_put(outbox, page) {
            panic("a window reaches each milestone at most once")
          }
        })

        queue.close(outbox)
        _ = tasks.map(@close(number, summary), page => @page(page))
      },
      () => tasks.each_index(Milestone.all.size, _ => {
        if tasks.uncanceled(forever, () => queue.pop(outbox)) is :ok(page) { @page(page) }
      }),
    )
  )
}

// A stop doesn't cut a window short, since its deadline and the gateway's timeout soon end it.
fn Monitor.gather(self, window: Window, raise: fn(Milestone, take Alert)) -> Summary {
  // This shares the pager's pool, but only the gateway's handshakes get the limit.
  with Tls = handshakes.Limit { timeout: @gateway.timeout }, Http = client.Sender {} {
    tasks.uncanceled(
      forever,
      () => gathering.gather(@gateway, @network, @rule, @policy?.escalate, window, raise),
    )
  }
}

// Returns the page for a window that has just reached a milestone, if one is due.
fn Monitor.page_for(self, number: Int, milestone: Milestone, take alert: Alert) -> Page? {
  policy = @policy else return Page { news: :plain(alert) }
  if milestone is :escalation { return Episodes.escalate(alert) }

  start = alert.window.start
  match Episodes.shake(policy, number, alert) {
    :send(page) => page
    :hold(episode) => {
      log.event("held window={start} {@ids.logged_episode(episode, @rule)}")
      none
    }
  }
}

// Puts the signal to stop on record if it has come, and returns whether it has. The signal cancels
// every task at once, and they wake in any order. So the one that logs `stopping` can't record it
// for the others, and each has to call this before it asks for a decision that a stop changes.
fn record_any_stop() -> Bool {
  is_stopping = tasks.is_canceled()
  if is_stopping { Episodes.stop() }
  is_stopping
}

// Returns the pages that are due now that this window has closed.
fn Monitor.close(self, number: Int, take summary: Summary) -> List<Page> {
  policy = @policy else return []

  // A window that closes after the signal mustn't end an episode.
  _ = record_any_stop()
  Episodes.close(policy, number, summary)
}

fn Monitor.page(self, page: Page) {
  // The page is counted as unconfirmed from before it's sent until the pager has confirmed it, or
  // it's withdrawn.
  claim before Pager.send_until_confirmed(_, ids, sent, _) {
    Run.note_page called and ids == @ids and ids.network == @network.name and sent == page
  }

  claim before Run.note_confirmation() { Pager.send_until_confirmed returned true }
  claim before Run.note_withdrawal() { Episodes.is_withdrawn(page) returned true }
  claim Run.note_page.calls.size == 1
  claim Run.note_confirmation.calls.size + Run.note_withdrawal.calls.size <= 1

  // It's logged as it's raised and as it ends, in lines that no flood can crowd out.
  claim log.event.calls.size == 2

  sites = page.news.evidence().map(reading => reading.asked.site).join(",")
  var line: LogLine = "alert window={page.news.window().start} sites={sites}"
  if page.news.kind() is some(kind) { line.add(" kind={kind}") }
  log.event(line)
  Run.note_page()

  event = @ids.logged_page(page)
  is_confirmed = @deliver(page)
  Episodes.finish(page, is_confirmed)
  if is_confirmed {
    Run.note_confirmation()
    log.event("paged {event}")
  } else if Episodes.is_withdrawn(page) {
    Run.note_withdrawal()
    log.event("withdrawn {event}")
  } else {
    log.event("unconfirmed {event}: gave up, so perhaps nobody was paged")
  }
}

// A stop interrupts the patient attempt, and a short last one takes its place.
fn Monitor.deliver(self, page: Page) -> Bool {
  // However few resends are wanted, the first attempt gets its whole time.
  patience = max(@keep_paging, pager.attempt_timeout)
  var history = History.unsent
  if tasks.limit_waits(patience, () => @send_unless_withdrawn(page, edit history)) { return true }

  // A stop that's on record withdraws a clear, so a clear gets no last attempt.
  if not record_any_stop() { return false }
  tasks.uncanceled(last_chance, () => @send_unless_withdrawn(page, edit history))
}

// An onset stops a clear wherever it's waiting: for a permit, a connection, an answer or a pause.
fn Monitor.send_unless_withdrawn(self, page: Page, edit history: History) -> Bool {
  claim before Pager.send_until_confirmed(_, _, sent, _) {
    sent.news is not :clear(_) or last Episodes.is_withdrawn(sent) returned false
  }

  if page.news is not :clear(_) { return @pager.send_until_confirmed(@ids, page, edit history) }

  while not tasks.is_canceled() and not Episodes.is_withdrawn(page) {
    is_confirmed = tasks.cancel_on_wake(
      episodes.opened,
      () => @pager.send_until_confirmed(@ids, page, edit history),
    )
    if is_confirmed { return true }
  }

  false
}
