// The service that pages the people on duty. README.md describes its API.
import backoff
import semaphore
import tasks
import web
import ./event_ids { EventIds }
import ./log
import ./pages { Page }

pub const attempt_timeout = 3s
const slow_attempt_timeout = 10s
const first_pause = 250ms
const longest_pause = 15s

// Pages pile up while the pager is stalled, and their resends could take every connection that the
// process may open. So each resend waits for a permit. A page's first attempt never does.
pub shared port Resends = semaphore.Semaphore

// What has become of a page's attempts, and so how long the next one gets.
pub table History | next_timeout: Duration {
  unsent          | attempt_timeout
  sent            | attempt_timeout
  timed_out       | slow_attempt_timeout
}

fn History.after(self, attempt: web.SendResult) -> History {
  if self is :timed_out or attempt is :timed_out | :not_sent(:timed_out) {
    :timed_out
  } else {
    :sent
  }
}

pub type Pager { api: web.Client }

// The token goes only to this URL's host.
pub fn at(url: Url) -> Pager {
  auth = web.bearer_from_env("PAGER_TOKEN", url)
  Pager { api: web.Client { site: web.site(url), auth } }
}

// Sends the page until the pager confirms it, or returns false once the caller's time is up. Even
// a refusal is retried, since someone may mend the pager, and a repeat does no harm. `history`
// carries over from one call to the next for the same page.
pub fn Pager.send_until_confirmed(self, ids: EventIds, page: Page, edit history: History) -> Bool {
  claim before web.Client.send(_, _, request) {
    request.headers is [(name, key)] and name == "idempotency-key" and key == ids.of_page(page)
  }

  claim if result {
    any web.Client.send(_, _, _) returned answer { answer.status() is some(200..=299) }
  }

  // Resends can flood the log.
  claim never uses log.event

  (event, body) = (ids.of_page(page), page.body(ids))
  var failures = 0
  while not tasks.is_canceled() {
    call = web.Request {
      method: "POST",
      headers: [("idempotency-key", event)],
      body: :json(body),
      timeout: history.next_timeout,
      status_only: true,
    }

    sent = if history is :unsent {
      @api.send("/alerts", call)
    } else {
      semaphore.with_permit(Resends, () => @api.send("/alerts", call)) catch _ { return false }
    }

    history = history.after(sent)
    if sent.status() is some(200..=299) { return true }
    if tasks.is_canceled() { break }

    log.detail("retrying {ids.logged_page(page)}: {sent.describe()}")
    failures += 1
    pause = backoff.delay_after(failures, first_pause, longest_pause)
    _ = tasks.sleep(backoff.with_jitter(pause, Random.below(1 << 30)))
  }

  false
}
