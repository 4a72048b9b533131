// Reads what the gateway answered for a station, and passes its packets on to be counted.
import ./gateway { Reply }
import ./log
import ./long_answers { Delay, wait_in_line }
import ./network { Station }
import ./quorum { Packet, Reading }
import ./turns { Turns }
import ./windows { Window }

// A reply to a request for `asked`, and when it came.
pub data Arrival { asked: Station, reply: Reply, at: Moment }

// Passes on the station's own packet at once, and the others once the answer has waited in line.
pub fn take_in(take arrival: Arrival, window: Window, delay: Delay?, deliver: fn(take Reading)) {
  spec asked = (old arrival).asked
  spec arrived = (old arrival).at

  // No packet is lost, wherever it stands in an answer, and however long it waits it keeps its
  // stamp.
  claim read_reply(reply: (old arrival).reply) called
  claim after read_reply(_, _, _, _) returned packets {
    every packet in packets { pass_on(Reading { asked, packet, arrived }, _) called }
  }

  claim before pass_on_all(_, station, at, _) { station == asked and at == arrived }

  // Damage is logged at most once for an answer.
  claim log.detail.calls.size <= 1 except [deliver]

  // Once an answer has been read, a packet that could count never waits in line.
  claim before wait_in_line(_) {
    after read_reply(_, _, _, _) returned packets {
      pass_on_all(packets.filter(packet => packet.answers(asked, window)), asked, arrived, _) called
    }
  }

  Arrival { asked: station, reply, at } = take arrival
  if reply.may_be_for(window) {
    packets = read_reply(reply, station, window, at)
    pass_on_all(packets.filter(packet => packet.answers(station, window)), station, at, deliver)
    wait_in_line(delay)
    pass_on_all(packets.filter(packet => not packet.answers(station, window)), station, at, deliver)
  } else {
    // Nothing in it can count, so even the work of reading it can wait.
    wait_in_line(delay)
    pass_on_all(read_reply(reply, station, window, at), station, at, deliver)
  }
}

// Returns the answer's packets, and notes how its request ended.
fn read_reply(take reply: Reply, asked: Station, window: Window, arrived: Moment) -> List<Packet> {
  claim Reply.read(old reply) called
  claim after Reply.read(_) returned answer { result == answer.packets }

  // An answer with damage is logged once, but not in the room that's kept for pages and windows.
  claim after Reply.read(_) returned answer { answer.damage is none or log.detail called }
  claim log.detail.calls.size <= 1
  claim never uses log.event

  answer = reply.read() catch e {
    Turns.note(:missing("{e}"))
    return []
  }

  if answer.damage is some(why) {
    log.detail("damaged window={window.start} station={asked.id}: {why}")
  }

  Turns.note(
    if not answer.packets.any(packet => packet.answers(asked, window)) {
      :missing(answer.damage else "the gateway had no packet")
    } else if arrived <= window.deadline {
      :in_time
    } else {
      :late
    }
  )

  answer.packets
}

// A claim can't name the calls of a closure, so they're all made through this.
fn pass_on(reading: Reading, deliver: fn(take Reading)) { deliver(reading) }

fn pass_on_all(packets: [Packet], asked: Station, arrived: Moment, deliver: fn(take Reading)) {
  claim every packet in packets { pass_on(Reading { asked, packet, arrived }, _) called }
  claim before pass_on(reading, _) { reading.asked == asked and reading.arrived == arrived }

  for packet in packets { pass_on(Reading { asked, packet, arrived }, deliver) }
}
