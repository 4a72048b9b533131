// Holds the log's lines until they can be written. Adding one never waits, and memory is bounded.

// A line is dropped if it would take the backlog past `room` bytes. Details have less room, so that
// no flood of them can crowd out the word of a page or a window.
pub table Kind | room: Size {
  detail       | 8 << 20
  event        | 16 << 20
}

pub type Backlog {
  pub readonly text: Text,
  pub readonly kept: Int,     // the lines that are in `text`
  pub readonly dropped: Int,  // the lines that there was no room for
}
  claim @text.size <= 16 << 20

pub fn Backlog.new() -> Backlog { Backlog { text: "", kept: 0, dropped: 0 } }

pub fn Backlog.is_empty(self) -> Bool { @kept == 0 and @dropped == 0 }

pub fn Backlog.add(edit self, kind: Kind, line: Str) {
  // Nothing is dropped within 8 MiB, and the 8 MiB after that are for events alone.
  spec size = (old @text).size + line.size + 1
  spec fits = size <= (8 << 20) or (kind is :event and size <= (16 << 20))

  // A line is either kept whole, after the earlier ones, or else counted as dropped.
  claim @text == if fits { old @text + line + "\n" } else { old @text }
  claim @kept == old @kept + Int(fits) and @dropped == old @dropped + Int(not fits)

  if @text.size + line.size + 1 > kind.room {
    @dropped += 1
    return
  }

  @text.add(line)
  @text.add("\n")
  @kept += 1
}
