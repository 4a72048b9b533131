import io
import json
import system { FakeDisk }

with Fs, Disk, FileInfo, FileControl = FakeDisk.new()

pub fn read_sites(sites: Str) -> Network {
  io.save("etna.json", "\{\"name\": \"etna\", \"sites\": {sites}\}")
  read("etna.json")
}

fn refusal(sites: Str) -> Text {
  _ = read_sites(sites) catch e { return "{e}" }
  "accepted"
}

test "each station belongs to the site that lists it" {
  network = read_sites(`{"rim": ["R1", "R2"], "flank": ["F1"]}`)
  expect network.name == "etna" and network.site_count == 2
  expect network.stations.map(station => "{station.site}/{station.id}")
    == ["rim/R1", "rim/R2", "flank/F1"]
}

test "a station can't be listed twice, in one site or in two" {
  sites = each(`{"rim": ["R1", "R1"]}`, `{"rim": ["R1"], "flank": ["R1"]}`)
  expect refusal(sites).contains("station R1 is listed twice")
}

test "a site that's empty, repeated or unnamed is refused" {
  expect refusal(`{"rim": []}`).contains("site rim has no stations")
  expect refusal(`{"rim": ["R1"], "rim": ["R2"]}`).contains("appears twice")
  expect refusal(each(`{" ": ["R1"]}`, `{"rim": [""]}`)).contains("can't be blank")
}

fn sites_and(thresholds: Str) -> Text {
  `{"rim": ["R1", "R2"], "flank": ["F1"], "Süd": ["S1"]}, "thresholds": ` + thresholds
}

test "each station of a listed site has that site's threshold, and no other has any" {
  expected: List<Peak?> = [2000, 2000, none, 0]
  network = read_sites(sites_and(each(`{"Süd": 0, "rim": 2000}`, `{"rim": 2000.0, "Süd": -0}`)))
  expect network.stations.map(station => station.threshold) == expected
}

test "a threshold that isn't for exactly a site's name is refused by that name, whatever its value" {
  (name, shown) = each(("Rim", "Rim"), ("rim ", `"rim "`), ("R1", "R1"), ("", `""`))
  expect refusal(sites_and("\{\"flank\": 1, \"{name}\": {each("1", "-1", "null")}\}"))
    .contains("thresholds names {shown}, which isn't a site")
}

test "a site can't have two thresholds, even equal ones" {
  thresholds = each(`{"rim": 1, "rim": 1}`, `{"rim": 1, "flank": 2, "r\u0069m": 3}`)
  expect refusal(sites_and(thresholds)).contains("appears twice")
}

test "a threshold that isn't a whole number of 0 or more is refused" {
  (value, why) = each(
    ("-1", "can't be negative"),
    ("-0.5", "can't be negative"),
    ("-99999999999999999999", "can't be negative"),
    ("1.5", "must be a whole number"),
    (`"5"`, "must be a whole number"),
    ("[5]", "must be a whole number"),
    ("null", "is null"),
    ("2e3", "can't have an exponent"),
    ("9223372036854775808", "is out of range"),
  )
  expect refusal(sites_and("\{\"rim\": {value}\}")).contains("the threshold of site rim {why}")
}

test "thresholds that aren't an object are refused" {
  expect refusal(sites_and(each("null", "[]", "5"))).contains("thresholds")
}

// No two of these are alike.
table Place   | word: Str {
  rim         | "rim"
  rim_2       | "rim 2"
  rim2        | "rim2"
  sud         | "süd"
  sud_capital | "sÜd"
  tabbed      | "rim\t"
}

type Spaces = Int where 0 <= it <= 2

data Spelling { place: Place, is_upper: Bool, before: Spaces, after: Spaces }

test "a file is refused if it has one place twice, however it's spelled, and otherwise used as written" (
  spellings: List<Spelling>,
) {
  var sites = Map<Text, List<Text>>(), places = Set<Place>()
  for index, spelling in spellings {
    word = if spelling.is_upper {
      spelling.place.word.upper_ascii()
    } else {
      copy spelling.place.word
    }

    sites[" ".repeat(spelling.before) + word + " ".repeat(spelling.after)] = ["S{index}"]
    places.add(spelling.place)
  }

  if places.size < sites.size {
    expect refusal(json.encode(sites)).contains("alike")
  } else {
    expect read_sites(json.encode(sites)).stations.map(station => station.site) == sites.keys()
  }
}
