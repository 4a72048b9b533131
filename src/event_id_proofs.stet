// Proves that events and their ids match one to one.
part of pager

import time

spec fn is_same_event(alert: Alert, other: Alert) -> Bool {
  alert.window.start == other.window.start
    and alert.window.end == other.window.end
    and alert.rule == other.rule
}

// Nobody is paged twice for one event, whichever sites answered first.
pub proof fn one_event_has_one_id(network: Str, alert: Alert, other: Alert) {
  require is_same_event(alert, other)
  claim event_id(network, alert) == event_id(network, other)
}

// No event is taken for a repeat of another, which would page nobody.
pub proof fn one_id_has_one_event(network: Str, alert: Alert, other_network: Str, other: Alert) {
  require has_four_digit_year(alert.window.start), has_four_digit_year(alert.window.end)
  require has_four_digit_year(other.window.start), has_four_digit_year(other.window.end)
  claim if event_id(network, alert) == event_id(other_network, other) {
    network == other_network and is_same_event(alert, other)
  }

  id_splits_into_fields(network, alert)
  id_splits_into_fields(other_network, other)
  moments_print_differently(alert.window.start, other.window.start)
  moments_print_differently(alert.window.end, other.window.end)
}

proof fn id_splits_into_fields(network: Str, alert: Alert) {
  require has_four_digit_year(alert.window.start), has_four_digit_year(alert.window.end)

  spec name = network.bytes.url_coded()
  spec start = "{alert.window.start}".bytes
  spec end = "{alert.window.end}".bytes
  spec quorum = signed_decimal(alert.rule.quorum)
  spec threshold = signed_decimal(alert.rule.threshold)
  claim event_id(network, alert).bytes.parts('/') == [name, start, end, quorum, threshold]

  moment_reads_back(alert.window.start)
  moment_reads_back(alert.window.end)
  five_fields_split(name, start, end, quorum, threshold)
}

proof fn five_fields_split(a: [u8], b: [u8], c: [u8], d: [u8], e: [u8]) {
  require not a.has('/'), not b.has('/'), not c.has('/'), not d.has('/'), not e.has('/')
  claim (a + ['/'] + b + ['/'] + c + ['/'] + d + ['/'] + e).parts('/') == [a, b, c, d, e]
}

spec fn has_four_digit_year(moment: Moment) -> Bool {
  -62_167_219_200_000_000 <= moment.micros() <= 253_402_300_799_999_999
}

proof fn moment_reads_back(moment: Moment) {
  require has_four_digit_year(moment)
  claim time.parsed_timestamp("{moment}") is some((seconds, nanos, _))
    and seconds * 1_000_000_000 + nanos == moment.micros() * 1000
  claim not "{moment}".has('/')

  spec (seconds, nanos) = time.seconds_and_nanos(moment)
  spec fraction = zero_padded(nanos, 9)[..if moment.micros() % 1000 == 0 { 3 } else { 6 }]
  time.interpolation_is_timestamp_text(moment)
  time.fraction_digits_give_nanos(nanos)
  time.timestamp_round_trip(seconds, fraction, 0)
}

proof fn moments_print_differently(a: Moment, b: Moment) {
  require has_four_digit_year(a), has_four_digit_year(b)
  claim ("{a}" == "{b}") == (a == b)

  moment_reads_back(a)
  moment_reads_back(b)
}
