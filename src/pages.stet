// What the people on duty are told, and the JSON that the pager gets for it.
import json { Json }
import ./event_ids { EventIds }
import ./quorum { Alert, Reading, Rule, Summary }
import ./windows { Window }

// A plain alert is what a run without episodes sends.
pub type News =
  | plain(Alert)
  | onset(Alert)
  | reminder(Alert)
  | escalation(Alert)
  | clear(Summary)
  | blind(Summary)

// `number` tells apart two episodes that begin with the same window, as they may after a rewind.
pub data EpisodeId { number: Int, onset: Window }

pub data Page { news: News, episode: EpisodeId? = none }

pub fn News.kind(self) -> Text? {
  match self {
    :plain(_) => none
    :onset(_) => "onset"
    :reminder(_) => "reminder"
    :escalation(_) => "escalation"
    :clear(_) => "clear"
    :blind(_) => "blind"
  }
}

pub fn News.window(self) -> Window {
  match self {
    :plain(alert) | :onset(alert) | :reminder(alert) | :escalation(alert) => alert.window
    :clear(summary) | :blind(summary) => summary.window
  }
}

pub fn News.rule(self) -> Rule {
  match self {
    :plain(alert) | :onset(alert) | :reminder(alert) | :escalation(alert) => alert.rule
    :clear(summary) | :blind(summary) => summary.rule
  }
}

pub fn News.evidence(self) -> List<Reading> {
  match self {
    :plain(alert) | :onset(alert) | :reminder(alert) | :escalation(alert) => alert.evidence
    :clear(_) | :blind(_) => []
  }
}

// `threshold` is left out unless the site has one of its own.
data Witness { site: Text, station: Text, peak: Int, threshold: Int? }

// A field that's none is left out, and an `episode` of some(none) is null.
data Body is Json {
  event: Text,
  network: Text,
  start: Moment,
  end: Moment,
  threshold: Int,
  quorum: Int,
  sites: List<Witness>,
  kind: Text?,
  episode: Text??,
  silent: List<Text>?,
}

pub fn Page.body(self, ids: EventIds) -> Text {
  (window, rule) = (@news.window(), @news.rule())
  episode = @episode.map(id => ids.of_window(id.onset, rule))
  json.encode(Body {
    event: ids.of_page(self),
    network: ids.network,
    start: window.start,
    end: window.end,
    threshold: rule.threshold,
    quorum: rule.quorum,
    sites: @news.evidence().map(reading => Witness {
      site: reading.asked.site,
      station: reading.asked.id,
      peak: reading.packet.peak,
      threshold: reading.asked.threshold,
    }),
    kind: @news.kind(),
    episode: if @news is :plain(_) { none } else { some(episode) },
    silent: if @news is :clear(summary) | :blind(summary) { summary.silent } else { none },
  })
}
