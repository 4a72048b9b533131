// What the people on duty are told, and the id and the JSON that the pager gets for it.
part event_id_proofs

import codec
import json { Json }
import system
import ./quorum { Alert, Reading, Rule, Summary }
import ./windows { Window }

// Leaves out which sites answered first, so that a restarted monitor, or a second one, names the
// event in the same way. The rule is in it, so that a monitor can't mask one that judges
// any site by another threshold.
pub fn event_id(network: Str, window: Window, rule: Rule) -> Text {
  id = "{network.percent_encode()}/{window.start}/{window.end}/{rule.quorum}/{rule.threshold}"
  if rule.exceptions is some(digest) { "{id}/{codec.hex(digest)}" } else { id }
}

// A plain alert is what a run without episodes sends.
pub type News =
  | plain(Alert)
  | onset(Alert)
  | reminder(Alert)
  | escalation(Alert)
  | clear(Summary)
  | blind(Summary)

// `number` tells apart two episodes that begin with the same window, as they may after a rewind.
pub data EpisodeId { number: Int, onset: Window }

pub data Page { news: News, episode: EpisodeId? = none }

pub fn News.kind(self) -> Text? {
  match self {
    :plain(_) => none
    :onset(_) => "onset"
    :reminder(_) => "reminder"
    :escalation(_) => "escalation"
    :clear(_) => "clear"
    :blind(_) => "blind"
  }
}

pub fn News.window(self) -> Window {
  match self {
    :plain(alert) | :onset(alert) | :reminder(alert) | :escalation(alert) => alert.window
    :clear(summary) | :blind(summary) => summary.window
  }
}

fn News.rule(self) -> Rule {
  match self {
    :plain(alert) | :onset(alert) | :reminder(alert) | :escalation(alert) => alert.rule
    :clear(summary) | :blind(summary) => summary.rule
  }
}

pub fn News.evidence(self) -> List<Reading> {
  match self {
    :plain(alert) | :onset(alert) | :reminder(alert) | :escalation(alert) => alert.evidence
    :clear(_) | :blind(_) => []
  }
}

// What a page's id has after its window's.
fn News.suffix(self) -> Text {
  match self {
    :plain(_) | :onset(_) | :reminder(_) => ""
    :escalation(alert) => "/escalation/{alert.evidence.size}"
    :clear(_) => "/clear"
    :blind(_) => "/blind"
  }
}

pub fn Page.id(self, network: Str) -> Text {
  event_id(network, @news.window(), @news.rule()) + @news.suffix()
}

// The log would put a long id in quotes. An episode's are all left bare, so that they look alike.
// That's safe, since the network's name is percent-encoded.
pub fn Page.logged_id(self, network: Str) -> LogLine {
  id = @id(network)
  if @news is :plain(_) { "event={id}" } else { "event={system.unquoted_line(id)}" }
}

// `threshold` is left out unless the site has one of its own.
data Witness { site: Text, station: Text, peak: Int, threshold: Int? }

// A field that's none is left out, and an `episode` of some(none) is null.
data Body is Json {
  event: Text,
  network: Text,
  start: Moment,
  end: Moment,
  threshold: Int,
  quorum: Int,
  sites: List<Witness>,
  kind: Text?,
  episode: Text??,
  silent: List<Text>?,
}

pub fn Page.body(self, network: Str) -> Text {
  (window, rule) = (@news.window(), @news.rule())
  episode = @episode.map(id => event_id(network, id.onset, rule))
  json.encode(Body {
    event: @id(network),
    network,
    start: window.start,
    end: window.end,
    threshold: rule.threshold,
    quorum: rule.quorum,
    sites: @news.evidence().map(reading => Witness {
      site: reading.asked.site,
      station: reading.asked.id,
      peak: reading.packet.peak,
      threshold: reading.asked.threshold,
    }),
    kind: @news.kind(),
    episode: if @news is :plain(_) { none } else { some(episode) },
    silent: if @news is :clear(summary) | :blind(summary) { summary.silent } else { none },
  })
}
