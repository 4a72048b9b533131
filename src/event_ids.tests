import system { FakeDisk }
import ./network { read_sites }
import ./windows { Schedule }

with Fs, Disk, FileInfo, FileControl = FakeDisk.new()

// For a network whose sites all go by one threshold.
pub fn plain_ids(network: Str) -> EventIds { EventIds { network, digest: none } }

test "a threshold for each of 2,000 sites adds 65 characters to an event's id" {
  var sites = Map<Text, List<Text>>(), thresholds = Map<Text, Int>()
  for index in 0..2000 {
    sites["site{index}"] = ["S{index}"]
    thresholds["site{index}"] = index
  }

  network = read_sites("{json.encode(sites)}, \"thresholds\": {json.encode(thresholds)}")
  window = Schedule { length: 10s, grace: 5s }.window_at(Moment.epoch())
  rule = Rule { threshold: 500, quorum: 2 }
  expect EventIds.new(network, 500).of_window(window, rule).size
    == plain_ids("etna").of_window(window, rule).size + 65
}
