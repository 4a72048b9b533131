import io
import json
import system { FakeDisk }

with Fs, Disk, FileInfo, FileControl = FakeDisk.new()

fn read_sites(sites: Str) -> Network {
  io.save("etna.json", "\{\"name\": \"etna\", \"sites\": {sites}\}")
  read("etna.json")
}

fn refusal(sites: Str) -> Text {
  _ = read_sites(sites) catch e { return "{e}" }
  "accepted"
}

test "each station belongs to the site that lists it" {
  network = read_sites(`{"rim": ["R1", "R2"], "flank": ["F1"]}`)
  expect network.name == "etna" and network.site_count == 2
  expect network.stations.map(station => "{station.site}/{station.id}")
    == ["rim/R1", "rim/R2", "flank/F1"]
}

test "a station can't be listed twice, in one site or in two" {
  sites = each(`{"rim": ["R1", "R1"]}`, `{"rim": ["R1"], "flank": ["R1"]}`)
  expect refusal(sites).contains("station R1 is listed twice")
}

test "a site that's empty, repeated or unnamed is refused" {
  expect refusal(`{"rim": []}`).contains("site rim has no stations")
  expect refusal(`{"rim": ["R1"], "rim": ["R2"]}`).contains("appears twice")
  expect refusal(each(`{" ": ["R1"]}`, `{"rim": [""]}`)).contains("can't be blank")
}

// No two of these are alike.
table Place   | word: Str {
  rim         | "rim"
  rim_2       | "rim 2"
  rim2        | "rim2"
  sud         | "süd"
  sud_capital | "sÜd"
  tabbed      | "rim\t"
}

type Spaces = Int where 0 <= it <= 2

data Spelling { place: Place, is_upper: Bool, before: Spaces, after: Spaces }

test "a file is refused if it has one place twice, however it's spelled, and otherwise used as written" (
  spellings: List<Spelling>,
) {
  var sites = Map<Text, List<Text>>(), places = Set<Place>()
  for index, spelling in spellings {
    word = if spelling.is_upper {
      spelling.place.word.upper_ascii()
    } else {
      copy spelling.place.word
    }

    sites[" ".repeat(spelling.before) + word + " ".repeat(spelling.after)] = ["S{index}"]
    places.add(spelling.place)
  }

  if places.size < sites.size {
    expect refusal(json.encode(sites)).contains("alike")
  } else {
    expect read_sites(json.encode(sites)).stations.map(station => station.site) == sites.keys()
  }
}
