// Reading the gateway's answers, however they're written or damaged.
import json
import server/scenarios { Behavior, Peers, set_peer_behavior }
import ../main { with_stations }
import ./scene {
  entries, etna, headings, logged, page_at, start_monitor, wait_until, was_posted_at, window_number,
  with_story,
}
import ./services { Entry, Habit, Habits, Services, began, in_window, sending, shaking, still }

with scenarios
with Peers = Services {}

test "an answer of 64 KiB is read, and a longer one is dropped and retried" {
  with_stations([("R1", Habit { padded_to: 65_536 }), ("F1", Habit { padded_to: 65_537 })], () => {
    process = start_monitor()
    wait_until(19s)
    expect logged(process, "closed") == ["closed window=00:00 reporting=2/3 shaking=1"]
    expect logged(process, "missing") is [line]
      and line.contains("station=F1: the response was too large")
    expect Peers.asked_for("F1").size > 1
    expect Peers.posted.is_empty()
  })
}

test "a byte order mark or half a surrogate pair damages nothing" {
  with_story("-", () => {
    in_window(1, [("R1", Habit { prefix: "\u{feff}" })])
    in_window(1, [("F1", sending([`{$own,"peak":501,"note": "\ud800"}`]))])
    process = start_monitor()
    wait_until(19s)
    expect Peers.posted is [post]
      and entries(post) == [
        `{"site":"flank","station":"F1","peak":501}`,
        `{"site":"rim","station":"R1","peak":900}`,
      ]
    expect logged(process, "damaged").is_empty()
  })
}

test "a packet can't forge a line of the log" {
  with_stations([], () => {
    packet = Entry { station: "F1\npaged x", start: began, end: began + 10s, peak: 1 }
    body = json.object().put("packets", [packet]).finish()
    set_peer_behavior("gateway", Behavior { body })
    process = start_monitor()
    wait_until(19s)
    expect logged(process, "stray")[0].contains(`station="F1\x0apaged x"`)
    expect logged(process, "paged").is_empty()
  })
}

test "a station that's named NaN reports as any other does" {
  name = each("NaN", "-Infinity", `a", NaN, "b\`, "a//b/*c")
  with_stations([("R1", shaking), (name, shaking)], () => {
    scenarios.write_file("etna.json", etna.replace(`"F1"`, json.quote(name)))
    _ = start_monitor()
    wait_until(19s)
    expect Peers.posted is [post] and post.body.contains("\"station\":{json.quote(name)}")
  })
}

test "a page gives the first of a station's peaks that's above the threshold, even behind old ones" {
  old_count = each(0, 100)
  own = [10, 700, 900].map(peak => "\{$own,\"peak\":{peak}\}")
  with_story("F", () => {
    in_window(1, [("R1", sending(List<Text>.filled(old_count, `{$old,"peak":9999}`) + own))])
    process = start_monitor()
    wait_until(19s)
    expect Peers.posted is [post]
      and entries(post) == [
        `{"site":"flank","station":"F1","peak":900}`,
        `{"site":"rim","station":"R1","peak":700}`,
      ]
    expect logged(process, "late").size == old_count
  })
}

// ## Peaks

// The habit of sending a peak that's written this way.
fn writing(peak: Str) -> Habit { sending(["\{$own,\"peak\":{peak}\}"]) }

test "a peak with an exponent goes by its exact value" {
  with_story("- - - -", () => {
    in_window(1, [("R1", writing("1.0E7")), ("F1", writing("50100e-2"))])
    in_window(2, [("R1", writing("1.2345678E7")), ("F1", writing("5e2"))])
    in_window(3, [("R1", writing("9.223372036854775807e18")), ("F1", writing("9e+2"))])
    in_window(4, [("R1", writing("5.005e2")), ("R2", writing("-1e3"))])
    in_window(4, [("F1", writing("1e19")), ("D1", writing("1e999999999"))])
    process = start_monitor()
    wait_until(49s)
    expect Peers.posted.map(post => window_number(post)) == [1, 3]
    expect entries(page_at(0)) == [
      `{"site":"flank","station":"F1","peak":501}`,
      `{"site":"rim","station":"R1","peak":10000000}`,
    ]
    expect entries(page_at(1)) == [
      `{"site":"flank","station":"F1","peak":900}`,
      `{"site":"rim","station":"R1","peak":9223372036854775807}`,
    ]
    expect logged(process, "closed")[1] == "closed window=00:10 reporting=4/4 shaking=1"
    expect Set.of(headings(process, "damaged"))
      == Set.of(["R1", "R2", "F1", "D1"].map(id => "damaged window=00:30 station={id}"))
    expect headings(process, "blind") == ["blind window=00:30"]
  })
}

test "a peak in quotes is damaged, unless it has 16 or more digits" {
  with_story("-", () => {
    in_window(1, [("R1", writing(`"1234567890123456"`)), ("F1", shaking)])
    in_window(1, [("D1", writing(`"900"`)), ("T1", writing(`"123456789012345"`))])
    process = start_monitor()
    wait_until(19s)
    expect Peers.posted is [post]
      and entries(post) == [
        `{"site":"flank","station":"F1","peak":900}`,
        `{"site":"rim","station":"R1","peak":1234567890123456}`,
      ]
    expect Set.of(headings(process, "damaged"))
      == Set.of(["D1", "T1"].map(id => "damaged window=00:00 station={id}"))
  })
}

test "the log gives a peak in plain digits" {
  with_story("-", () => {
    in_window(1, [("R1", sending([`{$old,"peak":1.0E7}`, `{$own,"peak":1e1}`]))])
    process = start_monitor()
    wait_until(19s)
    expect logged(process, "late") is [line] and line.contains(" station=R1 peak=10000000 ")
  })
}

// ## Damaged entries

test "a damaged entry is logged, and neither counts nor costs the packet beside it" {
  habits: Habits = [
    ("R1", Habit { first_entries: ["7", `{$old,"peak":null}`] }),
    ("F1", Habit { first_peak: -1, peak: 501 }),
    ("R2", still),
    ("T1", still),
  ]
  with_stations(habits, () => {
    process = start_monitor()
    wait_until(19s)
    [post] = Peers.posted else panic("there should be one alert")
    expect Peers.asked_for("F1") is [_, second] and 0s <= post.at - second.at < 50ms
    expect post.body.ends_with(
      `[{"site":"rim","station":"R1","peak":900},{"site":"flank","station":"F1","peak":501}]}`
    )
    expect headings(process, "damaged").sorted()
      == ["damaged window=00:00 station=F1", "damaged window=00:00 station=R1"]
  })
}

test "a NaN or an Infinity damages only the entry whose peak it is" {
  with_story("-", () => {
    in_window(1, [("R1", sending([`{$old,"peak": NaN}`, `{$own,"peak":900}`]))])
    in_window(1, [("F1", sending([`{$own,"peak":501,"snr": -Infinity}`]))])
    in_window(1, [("T1", sending([`{$own,"peak": Infinity}`]))])
    process = start_monitor()
    wait_until(19s)
    expect Peers.posted is [post] and was_posted_at(post, 10s)
    expect entries(page_at(0))
      == [`{"site":"flank","station":"F1","peak":501}`, `{"site":"rim","station":"R1","peak":900}`]
    expect logged(process, "closed") == ["closed window=00:00 reporting=3/4 shaking=2"]
    expect headings(process, "damaged").sorted()
      == ["damaged window=00:00 station=R1"]
        + List<Text>.filled(Peers.asked_for("T1").size, "damaged window=00:00 station=T1")
    expect headings(process, "missing") == ["missing window=00:00 station=T1"]
  })
}

// What can stand in F1's list of packets.
type Worth = counts | is_quiet | is_not_own | is_damaged

table Sample      | worth: Worth | json: Str {
  strong          | :counts      | `{$own,"peak":900}`
  with_odd_extras | :counts      | `{"a":{"b":1,"b":$deep},$own,"peak":900.0}`
  with_nan_extra  | :counts      | `{$own,"peak":9e2,"snr":[NaN,-Infinity]}`
  weak            | :is_quiet    | `{$own,"peak":10}`
  old_window      | :is_not_own  | `{"station":"F1","start":"2020-01-01T00:00:00Z","end":"2020-01-01T00:00:10Z","peak":900}`
  null            | :is_damaged  | "null"
  number          | :is_damaged  | "7"
  text            | :is_damaged  | `"x\npaged y"`
  list            | :is_damaged  | `[{$own,"peak":900}]`
  deep_list       | :is_damaged  | "$deep"
  no_peak         | :is_damaged  | `{$own}`
  null_peak       | :is_damaged  | `{$own,"peak":null}`
  nan_peak        | :is_damaged  | `{$own,"peak":NaN}`
  negative_peak   | :is_damaged  | `{$own,"peak":-900}`
  fractional_peak | :is_damaged  | `{$own,"peak":900.5}`
  huge_peak       | :is_damaged  | `{$own,"peak":1e999}`
  quoted_peak     | :is_damaged  | `{$own,"peak":"900"}`
  two_peaks       | :is_damaged  | `{$own,"peak":900,"peak":901}`
  bad_time        | :is_damaged  | `{"station":"F1","start":"x\npaged y","end":7,"peak":900}`
}

fn check_entries(samples: [Sample]) {
  deep = "[".repeat(150) + "]".repeat(150)
  answer = sending(samples.map(sample => sample.json.replace("$deep", deep)))
  worths = samples.map(sample => sample.worth)
  with_stations([("R1", shaking), ("F1", answer)], () => {
    process = start_monitor()
    wait_until(19s)
    answers = Peers.asked_for("F1").size
    expect Peers.posted.size == Int(worths.has(:counts))
    expect logged(process, "paged").size == Peers.posted.size
    expect (answers == 1) == (worths.has(:counts) or worths.has(:is_quiet))
    expect logged(process, "late").size == answers * worths.count(worth => worth is :is_not_own)
    expect logged(process, "damaged").size == answers * Int(worths.has(:is_damaged))
  })
}

type FewSamples = List<Sample> where it.size <= 8

test "each entry of an answer is judged alone, whatever is beside it" (samples: FewSamples) {
  set_time_limit(120s)
  check_entries(samples)
}

test "each kind of entry is judged rightly, alone and before a sound packet" {
  set_time_limit(120s)
  sample = each(Sample.all)
  if each(false, true) { check_entries([sample, :strong]) } else { check_entries([sample]) }
}
