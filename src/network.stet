// The operator's list of sites, and of the stations that each one houses.
import error
import json { Json }
import settings
import ./quorum { Peak }

pub type Name = Text where not it.is_blank(), "can't be blank"

// `threshold` is its site's own, if that has one.
pub data Station { id: Text, site: Text, threshold: Peak? = none }

// Every station is listed once, so that one instrument can't speak for two sites.
pub type Network {
  pub readonly name: Text,
  pub readonly stations: List<Station>,
  pub readonly site_count: Int,
}
  claim are_distinct(@stations)

  // Nor can one place pass for two, by a slip in how its name is written.
  claim every a in @stations {
    every b in @stations { a.site == b.site or not are_alike(a.site, b.site) }
  }

  // Whether a peak shakes a site never depends on which of its stations felt it.
  claim every a in @stations {
    every b in @stations { a.site != b.site or a.threshold == b.threshold }
  }

spec fn are_alike(name: Str, other: Str) -> Bool {
  name.trim_chars(" ").lower_ascii() == other.trim_chars(" ").lower_ascii()
}

spec fn are_distinct(stations: [Station]) -> Bool {
  every i in 0..stations.size {
    every j in 0..i { stations[i].id != stations[j].id }
  }
}

// The file, as in {"name": "etna", "sites": {"rim": ["R1", "R2"]}, "thresholds": {"rim": 100}}.
data NetworkFile is Json {
  name: Name,
  sites: Map<Name, List<Name>>,
  thresholds: Map<Text, json.RawJson> = Map(),  // left unread, so that a refusal can name the site
}

pub fn read(path: Path) -> Network {
  file = settings.json_file<NetworkFile>(path)
  from_file(file, read_thresholds(file))
}

fn read_thresholds(file: NetworkFile) -> Map<Text, Peak> {
  // No threshold is ignored for a slip in its site's name, and none is lost, changed or made up.
  claim succeeds == every site, value in file.thresholds {
    file.sites.has(site) and value.decode<Peak>() succeeds
  }

  claim if succeeds {
    every site, value in file.thresholds { result.get(site) == value.decode<Peak>() }
  }

  claim if succeeds {
    every site, _ in result { file.thresholds.has(site) }
  }

  var thresholds = Map<Text, Peak>()
  for site, value in file.thresholds {
    if not file.sites.has(site) {
      fail error.other("thresholds names {site}, which isn't a site")
    }

    thresholds[site] = value.decode<Peak>() catch e {
      // The decoder would only say of -1.5 that it isn't whole.
      why: LogLine = if value.text().starts_with("-") { "can't be negative" } else { e.reason }
      fail error.other("the threshold of site {site} {why}")
    }
  }

  thresholds
}

fn plain_form(site: Str) -> Text { site.trim_chars(" ").lower_ascii() }

fn from_file(file: NetworkFile, thresholds: Map<Text, Peak>) -> Network {
  claim if succeeds {
    every station in result.stations { station.threshold == thresholds.get(station.site) }
  }

  var stations = List<Station>(), seen = Set<Text>(), spellings = Map<Text, Text>()
  for site, ids in file.sites {
    invariant are_distinct(stations) and every station in stations { seen.has(station.id) }
    invariant every station in stations { spellings.get(plain_form(station.site)) == station.site }

    if spellings.get(plain_form(site)) is some(earlier) {
      fail error.other("sites {earlier} and {site} are alike")
    }

    spellings[plain_form(site)] = site
    if ids.is_empty() { fail error.other("site {site} has no stations") }
    for id in ids {
      if not seen.add(id) { fail error.other("station {id} is listed twice") }
      stations.push(Station { id, site, threshold: thresholds.get(site) })
    }
  }

  Network { name: file.name, stations, site_count: file.sites.size }
}
