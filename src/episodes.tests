// Compares the tracker with a slow model that keeps the whole past, while windows shake and close
// out of order, and pages are confirmed or given up at any time.
import random
import ./network { Station }
import ./quorum { Packet, Reading, Rule, Tally }
import ./windows { Schedule, Window }

const sites: List<Text> = ["rim", "flank", "ridge", "town"]
const rule = Rule { threshold: 500, quorum: 2 }

// `episode` is the window of its episode's onset, once it's shaking.
data Watched {
  summary: Summary,
  tally: Tally,
  follows_skip: Bool,
  episode: Int? = none,
  is_closed: Bool = false,
}

type Fate = sending | confirmed | given_up
data Sent { kind: Text, window: Int, episode: Int?, fate: Fate = :sending }

data Model {
  policy: Policy,
  windows: List<Watched> = [],
  sent: List<Sent> = [],
  open: Int? = none,
  judged: Int = 0,
}

fn Model.send(edit self, kind: Str, window: Int) {
  @sent.push(Sent { kind, window, episode: @open })
}

fn Model.pages(self, kinds: [Str]) -> List<Sent> {
  @sent.filter(page => page.episode == @open and kinds.has(page.kind))
}

fn Model.start(self, window: Int) -> Moment { @windows[window].summary.window.start }

fn Model.shake(edit self, window: Int) {
  if @pages(["onset", "reminder"]).last() is some(last) {
    if last.fate is :given_up or @start(window) >= @start(last.window) + @policy.remind {
      @send("reminder", window)
    }
  } else {
    @open = window
    @send("onset", window)
  }

  @windows[window].episode = @open
}

fn Model.is_blind(self, window: Int) -> Bool { @windows[window].summary.silent.size > 2 }

fn Model.is_calm(self, window: Int) -> Bool {
  summary = @windows[window].summary
  shaken = @windows
    .filter(other => other.episode == @open)
    .flat_map(other => other.tally.shaking.map(reading => reading.asked.site))
  not @is_blind(window)
    and sites.count(
      site => summary.shaking.has(site) or (summary.silent.has(site) and shaken.has(site))
    ) < 2
}

fn Model.ends_row(self, last: Int, size: Int, belongs: fn(Int) -> Bool) -> Bool {
  first = last - size + 1
  for window in first..=last {
    if window < 0 or not belongs(window) or (window > first and @windows[window].follows_skip) {
      return false
    }
  }

  true
}

fn Model.close(edit self, closed: Int) {
  @windows[closed].is_closed = true
  while @judged < @windows.size and @windows[@judged].is_closed {
    last = @judged
    @judged += 1
    if @policy.blind_after is some(size)
        and @ends_row(last, size, window => @is_blind(window))
        and not @ends_row(last, size + 1, window => @is_blind(window)) {
      @send("blind", last)
    }

    if @open is not none
        and @ends_row(
          last,
          @policy.clear_after,
          window => @is_calm(window) and @windows[window..].all(later => later.episode != @open),
        )
        and @pages(["onset", "reminder", "escalation"]).all(page => page.fate is not :sending) {
      @send("clear", last)
      @open = none
    }
  }
}

fn Model.open_window(edit self, edit rng: random.Rng) {
  follows_skip = rng.below(12) == 0
  start = (@windows.last()?.summary.window.end else Moment.epoch()) + 10s * Int(follows_skip)
  window = Window { start, end: start + 10s, deadline: start + 15s }
  var shaking = List<Text>(), silent = List<Text>()
  (tremor, outage) = (rng.below(4) == 0, rng.below(3) == 0)
  for site in sites {
    if rng.below(8) < if outage { 5 } else { 1 } {
      silent.push(site)
    } else if rng.below(8) < if tremor { 5 } else { 1 } {
      shaking.push(site)
    }
  }

  summary = Summary { window, rule, reporting: sites.size - silent.size, shaking, silent }
  @windows.push(Watched { summary, tally: Tally.new(window, rule, @policy.escalate), follows_skip })
}

// Has the window's next site shake, or else closes it, and returns the tracker's pages.
fn advance(edit tracker: Tracker, edit model: Model, number: Int) -> List<Page> {
  summary = model.windows[number].summary
  site = summary.shaking.get(model.windows[number].tally.shaking.size) else {
    model.close(number)
    return tracker.close(model.policy, number, summary)
  }

  packet = Packet { station: site, start: summary.window.start, end: summary.window.end, peak: 900 }
  reading = Reading { asked: Station { id: site, site }, packet, arrived: packet.end }
  match model.windows[number].tally.record(reading) {
    :completes_quorum(alert) => {
      model.shake(number)
      if tracker.shake(model.policy, number, alert) is :send(page) { return [page] }
    }
    :escalates(alert) => {
      if model.pages(["escalation"]).is_empty() { model.send("escalation", number) }
      if tracker.escalate(alert) is some(page) { return [page] }
    }
    else => {}
  }

  []
}

test "the tracker agrees with the model" (seed: u32) {
  set_time_limit(120s)
  var rng = random.new(seed)
  policy = Policy {
    clear_after: 1 + rng.below(3),
    remind: 10s * rng.below(6),
    escalate: 3 + rng.below(2),
    blind_after: Count.of(rng.below(3)),
  }

  // The run begins with its first window, so no other run has watched any of them.
  first = Schedule { length: 10s, grace: 5s }.window_at(Moment.epoch())
  var tracker = Tracker.new(LastRun.before(first.start, first))
  var model = Model { policy }
  var sent = List<Page>()
  for _ in 0..300 {
    open = List
      .filled_by(model.windows.size, at => at)
      .filter(window => not model.windows[window].is_closed)
    sending = List.filled_by(sent.size, at => at).filter(page => model.sent[page].fate is :sending)
    if rng.below(4) == 0 and rng.choice(sending) is some(index) {
      is_confirmed = rng.below(3) > 0
      model.sent[index].fate = if is_confirmed { :confirmed } else { :given_up }
      tracker.finish(sent[index], is_confirmed)
      expect tracker.is_withdrawn(sent[index])
        == (model.sent[index].kind == "clear"
          and model.sent[index..].any(later => later.kind == "onset"))
    } else if rng.below(3) > 0 and rng.choice(open) is some(number) {
      sent.append(advance(edit tracker, edit model, number))
      expect sent.size == model.sent.size
    } else {
      model.open_window(edit rng)
    }
  }

  for index, page in sent {
    expected = model.sent[index]
    expect page.news.kind() == expected.kind and page.episode?.number == expected.episode
    expect page.news.window().start == model.start(expected.window)
  }
}
