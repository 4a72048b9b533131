// Counts the sites that shook in one window. Only this module can make an Alert.
import ./network { Station }
import ./windows { Window }

// The ground's greatest speed in a window, in nanometers a second.
pub type Peak = Int where it >= 0, "can't be negative"
pub type Quorum = Int where it >= 1, "must be at least 1"

// `threshold` is for the sites that have none of their own.
pub data Rule { threshold: Peak, quorum: Quorum }

// What a station measured from `start` to `end`, as the gateway sends it.
pub data Packet { station: Text, start: Moment, end: Moment, peak: Peak }

// A packet that came in the answer to a request for `asked`.
pub data Reading { asked: Station, packet: Packet, arrived: Moment }

// Whether this is the packet that was asked for, and not another station's or another window's.
pub fn Packet.answers(self, asked: Station, window: Window) -> Bool {
  @station == asked.id and @start == window.start and @end == window.end
}

// A packet that's left over from an earlier window is judged by that window's deadline.
fn Reading.is_late(self, window: Window) -> Bool {
  @arrived > @packet.end + (window.deadline - window.end)
}

spec fn is_own(reading: Reading, window: Window) -> Bool {
  reading.packet.station == reading.asked.id
    and reading.packet.start == window.start
    and reading.packet.end == window.end
}

spec fn shows_shaking(reading: Reading, window: Window, rule: Rule) -> Bool {
  is_own(reading, window) and reading.arrived <= window.deadline and match reading.asked.threshold {
    some(own) => reading.packet.peak > own
    none => reading.packet.peak > rule.threshold
  }
}

spec fn has_site(readings: [Reading], site: Str) -> Bool {
  any reading in readings { reading.asked.site == site }
}

spec fn are_from_separate_sites(readings: [Reading]) -> Bool {
  every i in 0..readings.size {
    every j in 0..i { readings[i].asked.site != readings[j].asked.site }
  }
}

pub type Alert {
  pub readonly window: Window,
  pub readonly rule: Rule,
  pub readonly evidence: List<Reading>,
}
  // There are no false alarms.
  claim @evidence.size >= @rule.quorum
  claim are_from_separate_sites(@evidence)
  claim every reading in @evidence { shows_shaking(reading, @window, @rule) }

// `shaking` has the first reading that counted from each site.
pub type Tally {
  pub readonly window: Window,
  pub readonly rule: Rule,
  pub readonly escalate: Int?,  // how many sites, above the quorum, raise a second alert
  pub readonly shaking: List<Reading>,
}
  claim are_from_separate_sites(@shaking)
  claim every reading in @shaking { shows_shaking(reading, @window, @rule) }

pub fn Tally.new(window: Window, rule: Rule, escalate: Int? = none) -> Tally {
  claim result.window == window and result.rule == rule and result.shaking.is_empty()
  claim result.escalate == escalate

  Tally { window, rule, escalate, shaking: [] }
}

pub type Verdict =
  | late
  | stray  // It's in time, but isn't what was asked for.
  | quiet
  | already_counted
  | counted
  | completes_quorum(Alert)
  | escalates(Alert)

pub fn Tally.record(edit self, reading: Reading) -> Verdict {
  spec counts = shows_shaking(reading, old @window, old @rule)
    and not has_site(old @shaking, reading.asked.site)
  claim @shaking == if counts { old @shaking + [reading] } else { old @shaking }
  claim @window == old @window and @rule == old @rule and @escalate == old @escalate

  // A site with its own threshold is neither a free vote nor deaf, whatever the rule's is.
  claim if reading.asked.threshold is some(own)
      and is_own(reading, @window)
      and reading.arrived <= @window.deadline {
    has_site(@shaking, reading.asked.site)
      == (reading.packet.peak > own or has_site(old @shaking, reading.asked.site))
  }

  // The very reading that completes the quorum raises the alert, and no other does.
  claim (result is :completes_quorum(_)) == ((old @shaking).size < @rule.quorum <= @shaking.size)
  claim (result is :escalates(_))
    == (@escalate is some(sites)
      and sites > @rule.quorum
      and (old @shaking).size < sites <= @shaking.size)
  claim if result is :completes_quorum(alert) | :escalates(alert) {
    alert.window == @window and alert.rule == @rule and alert.evidence == @shaking
  }

  claim if reading.packet.end == @window.end {
    (result is :late) == (reading.arrived > @window.deadline)
  }

  // A packet that wasn't asked for gets one of the two verdicts that are logged.
  claim if not is_own(reading, @window) { result is :late | :stray }

  if reading.is_late(@window) { return :late }
  if not reading.packet.answers(reading.asked, @window) { return :stray }
  if reading.packet.peak <= (reading.asked.threshold else @rule.threshold) { return :quiet }
  if @shaking.any(earlier => earlier.asked.site == reading.asked.site) { return :already_counted }

  @shaking.push(reading)
  if @shaking.size == @rule.quorum {
    :completes_quorum(Alert { window: @window, rule: @rule, evidence: @shaking })
  } else if @shaking.size > @rule.quorum and @escalate == @shaking.size {
    :escalates(Alert { window: @window, rule: @rule, evidence: @shaking })
  } else {
    :counted
  }
}

// What came of a window, once it has closed. A site is silent if none of its stations reported in
// time.
pub data Summary {
  window: Window,
  rule: Rule,
  reporting: Int,
  shaking: List<Text>,
  silent: List<Text>,  // in the file's order
}

pub fn Summary.is_blind(self) -> Bool { @reporting < @rule.quorum }
