// Proves that events and their ids match one to one.
part of event_ids

import time
import ./network { Station }

spec fn is_same_event(news: News, other: News) -> Bool {
  news.window().start == other.window().start
    and news.window().end == other.window().end
    and news.rule() == other.rule()
    and match news {
      :plain(_) | :onset(_) | :reminder(_) => other is :plain(_) | :onset(_) | :reminder(_)
      :escalation(alert) =>
        other is :escalation(second) and alert.evidence.size == second.evidence.size
      :clear(_) => other is :clear(_)
      :blind(_) => other is :blind(_)
    }
}

// Nobody is paged twice for one event, whichever sites answered first.
pub proof fn one_event_has_one_id(ids: EventIds, page: Page, other: Page) {
  require is_same_event(page.news, other.news)
  claim ids.of_page(page) == ids.of_page(other)
}

// No event is taken for a repeat of another, which would page nobody.
pub proof fn one_id_has_one_event(ids: EventIds, page: Page, other_ids: EventIds, other: Page) {
  require has_four_digit_years(page.news.window()), has_four_digit_years(other.news.window())
  claim if ids.of_page(page) == other_ids.of_page(other) {
    ids.network == other_ids.network
      and ids.digest == other_ids.digest
      and is_same_event(page.news, other.news)
  }

  page_id_splits(ids, page)
  page_id_splits(other_ids, other)
  id_splits_into_fields(ids, page.news.window(), page.news.rule())
  id_splits_into_fields(other_ids, other.news.window(), other.news.rule())
  moments_print_differently(page.news.window().start, other.news.window().start)
  moments_print_differently(page.news.window().end, other.news.window().end)
  if ids.digest is some(digest) { codec.hex_round_trip(digest) }
  if other_ids.digest is some(digest) { codec.hex_round_trip(digest) }
}

// Monitors that judge a site by different thresholds never hash the same text.
pub proof fn hashed_texts_differ(
  common: Peak,
  network: Network,
  station: Station,
  other: Network,
  twin: Station,
) {
  require network.stations.has(station), other.stations.has(twin), station.site == twin.site
  require (station.threshold else common) != (twin.threshold else common)
  claim json.encode(exceptions(network, common)) != json.encode(exceptions(other, common))
}

spec fn suffix_fields(news: News) -> [[u8]] {
  match news {
    :plain(_) | :onset(_) | :reminder(_) => []
    :escalation(alert) => ["escalation".bytes, signed_decimal(alert.evidence.size)]
    :clear(_) => ["clear".bytes]
    :blind(_) => ["blind".bytes]
  }
}

proof fn page_id_splits(ids: EventIds, page: Page) {
  spec base = ids.of_window(page.news.window(), page.news.rule()).bytes
  claim ids.of_page(page).bytes.parts('/') == base.parts('/') + suffix_fields(page.news)

  match page.news {
    :plain(_) | :onset(_) | :reminder(_) => {}
    :escalation(alert) => {
      one_more_field(base + ['/'] + "escalation".bytes, signed_decimal(alert.evidence.size))
    }
    :clear(_) => { one_more_field(base, "clear".bytes) }
    :blind(_) => { one_more_field(base, "blind".bytes) }
  }
}

proof fn one_more_field(fields: [u8], last: [u8]) {
  require not last.has('/')
  claim (fields + ['/'] + last).parts('/') == fields.parts('/') + [last]
}

proof fn id_splits_into_fields(ids: EventIds, window: Window, rule: Rule) {
  require has_four_digit_years(window)

  spec name = ids.network.bytes.url_coded()
  spec start = "{window.start}".bytes
  spec end = "{window.end}".bytes
  spec quorum = signed_decimal(rule.quorum)
  spec threshold = signed_decimal(rule.threshold)
  claim ids.of_window(window, rule).bytes.parts('/')
    == [name, start, end, quorum, threshold] + digest_fields(ids)

  moment_reads_back(window.start)
  moment_reads_back(window.end)
  five_fields_split(name, start, end, quorum, threshold)
  if ids.digest is some(digest) {
    codec.hex_digits_match_bytes(digest)
    one_more_field(
      name + ['/'] + start + ['/'] + end + ['/'] + quorum + ['/'] + threshold,
      codec.hex_of(digest),
    )
  }
}

spec fn digest_fields(ids: EventIds) -> [[u8]] {
  if ids.digest is some(digest) { [codec.hex_of(digest)] } else { [] }
}

proof fn five_fields_split(a: [u8], b: [u8], c: [u8], d: [u8], e: [u8]) {
  require not a.has('/'), not b.has('/'), not c.has('/'), not d.has('/'), not e.has('/')
  claim (a + ['/'] + b + ['/'] + c + ['/'] + d + ['/'] + e).parts('/') == [a, b, c, d, e]
}

spec fn has_four_digit_years(window: Window) -> Bool {
  has_four_digit_year(window.start) and has_four_digit_year(window.end)
}

spec fn has_four_digit_year(moment: Moment) -> Bool {
  -62_167_219_200_000_000 <= moment.micros() <= 253_402_300_799_999_999
}

proof fn moment_reads_back(moment: Moment) {
  require has_four_digit_year(moment)
  claim time.parsed_timestamp("{moment}") is some((seconds, nanos, _))
    and seconds * 1_000_000_000 + nanos == moment.micros() * 1000
  claim not "{moment}".has('/')

  spec (seconds, nanos) = time.seconds_and_nanos(moment)
  spec fraction = zero_padded(nanos, 9)[..if moment.micros() % 1000 == 0 { 3 } else { 6 }]
  time.interpolation_is_timestamp_text(moment)
  time.fraction_digits_give_nanos(nanos)
  time.timestamp_round_trip(seconds, fraction, 0)
}

proof fn moments_print_differently(a: Moment, b: Moment) {
  require has_four_digit_year(a), has_four_digit_year(b)
  claim ("{a}" == "{b}") == (a == b)

  moment_reads_back(a)
  moment_reads_back(b)
}
