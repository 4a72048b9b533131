fn at(seconds: Int) -> Moment { Moment.from_seconds(seconds) }

const window = Window { start: at(100), end: at(110), deadline: at(115) }

fn two_of_500() -> Tally { Tally.new(window, Rule { threshold: 500, quorum: 2 }) }

// A station's site is the first letter of its name.
fn reading(id: Str, peak: Peak = 900, start: Int = 100, arrived: Moment = at(111)) -> Reading {
  Reading {
    asked: Station { id, site: id.first_bytes(1) },
    packet: Packet { station: id, start: at(start), end: at(start + 10), peak },
    arrived,
  }
}

test "the second site completes a quorum of two, and the third raises nothing more" {
  var tally = two_of_500()
  expect tally.record(reading("A1")) is :counted
  expect tally.record(reading("B1")) is :completes_quorum(alert)
    and alert.evidence == [reading("A1"), reading("B1")]
  expect tally.record(reading("C1")) is :counted
}

test "a repeated packet or a second station doesn't make a second site" {
  var tally = two_of_500()
  expect tally.record(reading("A1")) is :counted
  expect tally.record(reading(each("A1", "A2"))) is :already_counted
}

test "a peak at the threshold is quiet, and doesn't stop its site from counting later" {
  var tally = two_of_500()
  expect tally.record(reading("A1", peak: 500)) is :quiet
  expect tally.record(reading("A2", peak: 501)) is :counted
}

test "a site's own threshold takes the rule's place, whether it's higher or lower" {
  threshold = each(0, 100, 500, 2000, Int.max_value() - 1)
  asked = Station { id: "A1", site: "A", threshold }
  var tally = two_of_500()
  expect tally.record(Reading { ..reading("A1", peak: threshold), asked }) is :quiet
  expect tally.record(Reading { ..reading("A1", peak: threshold + 1), asked }) is :counted
  expect tally.record(reading("B1", peak: 500)) is :quiet
  expect tally.record(reading("B1", peak: 501)) is :completes_quorum(_)
}

test "a reading counts at its deadline, but not after it" {
  var tally = two_of_500()
  expect tally.record(reading("A1", arrived: at(115))) is :counted
  expect tally.record(reading("B1", peak: each(0, 900), arrived: at(115) + 1us)) is :late
}

test "a packet of another window or another station never counts" {
  var tally = two_of_500()
  expect tally.record(reading("A1", start: 90)) is :late
  expect tally.record(reading("A1", start: each(105, 110, 500_000_000_000))) is :stray
  expect tally.record(Reading { ..reading("A1"), asked: reading("B1").asked }) is :stray
  expect tally.shaking.is_empty()
}

type Id = a1 | a2 | b1 | b2 | c1
data Event { id: Id, is_strong: Bool, is_in_time: Bool, is_this_window: Bool }

test "in any order, there's one alert if two sites shook in time, and otherwise none" (
  events: List<Event>,
) {
  var tally = two_of_500(), alerts = 0, sites = Set<Text>()
  for event in events {
    verdict = tally.record(
      reading(
        event.id.name,
        peak: if event.is_strong { 501 } else { 500 },
        start: if event.is_this_window { 100 } else { 90 },
        arrived: at(if event.is_in_time { 115 } else { 116 }),
      )
    )
    if verdict is :completes_quorum(_) { alerts += 1 }
    if event.is_strong and event.is_in_time and event.is_this_window {
      sites.add(event.id.name.first_bytes(1))
    }

    expect alerts == if sites.size >= 2 { 1 } else { 0 }
  }
}
