// The id by which the pager knows that a page is a repeat, and how the log shows it. It leaves out
// which sites answered first, so that a restarted monitor, or a second one, names an event in the
// same way. It has the quorum and every threshold, so that a monitor can't mask one that judges
// otherwise. Any change to an id, or to what's hashed for it, would page people again at an
// upgrade.
part event_id_proofs

import codec
import json
import sha256
import system
import ./network { Network }
import ./pages { EpisodeId, News, Page }
import ./quorum { Peak, Rule }
import ./windows { Window }

// Makes one run's ids. `digest` stands for the sites whose thresholds differ from the common one,
// if there are any.
pub type EventIds { pub readonly network: Text, digest: [u8; 32]? }

// `common` is the threshold of the sites that have none of their own.
pub fn EventIds.new(network: Network, common: Peak) -> EventIds {
  claim result.network == network.name
  claim (result.digest is none)
    == every station in network.stations { (station.threshold else common) == common }
  claim if result.digest is some(digest) {
    digest == sha256.sha256(json.encode(exceptions(network, common)))
  }

  sites = exceptions(network, common)
  EventIds {
    network: network.name,
    digest: if sites.is_empty() { none } else { sha256.sha256(json.encode(sites)) },
  }
}

// Returns the sites that aren't judged by `common`, in the order of their names.
fn exceptions(network: Network, common: Peak) -> List<(Text, Peak)> {
  claim every station in network.stations {
    (station.threshold else common) == common
      or result.has((station.site, station.threshold else common))
  }

  claim every entry in result {
    entry.1 != common and any station in network.stations {
      station.site == entry.0 and station.threshold == entry.1
    }
  }

  var found = Set<(Text, Peak)>()
  for at, station in network.stations {
    invariant every done in network.stations[..at] {
      (done.threshold else common) == common or found.has((done.site, done.threshold else common))
    }

    if station.threshold is some(own) and own != common { found.add((station.site, own)) }
  }

  found.keys().sorted()
}

// This is also the id of an episode whose onset was in that window.
pub fn EventIds.of_window(self, window: Window, rule: Rule) -> Text {
  id = "{@network.percent_encode()}/{window.start}/{window.end}/{rule.quorum}/{rule.threshold}"
  if @digest is some(digest) { "{id}/{codec.hex(digest)}" } else { id }
}

pub fn EventIds.of_page(self, page: Page) -> Text {
  @of_window(page.news.window(), page.news.rule()) + suffix(page.news)
}

fn suffix(news: News) -> Text {
  match news {
    :plain(_) | :onset(_) | :reminder(_) => ""
    :escalation(alert) => "/escalation/{alert.evidence.size}"
    :clear(_) => "/clear"
    :blind(_) => "/blind"
  }
}

pub fn EventIds.logged_page(self, page: Page) -> LogLine {
  logged("event", @of_page(page), has_episodes: page.news is not :plain(_))
}

pub fn EventIds.logged_episode(self, episode: EpisodeId, rule: Rule) -> LogLine {
  logged("episode", @of_window(episode.onset, rule), has_episodes: true)
}

// The log puts a long id in quotes. With episodes they're all left bare, so that they look alike.
// That's safe, since the network's name is percent-encoded.
fn logged(label: LogLine, id: Str, has_episodes: Bool) -> LogLine {
  if has_episodes { "{label}={system.unquoted_line(id)}" } else { "{label}={id}" }
}
