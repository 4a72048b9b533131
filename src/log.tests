import exec { FakeExec }
import system

// Keeps the lines from their writer until the work is done, as if it were stuck on an earlier
// batch.
pub shared data HeldBack {}

pub HeldBack is Lines {
  fn next_batch(edit self) -> Batch? {
    if Lines.is_closed() { Lines.next_batch() } else { none }
  }

  forward add, close, is_closed
}

shared port Output = Reader { receive, text, set_room }

// Like a disk, it keeps the part of a write that fits.
type Reader { received: Text = "", room: Size = Size.max_items() }

fn Reader.receive(edit self, text: Str) -> Bool {
  kept = text.first_bytes(@room)
  @received.add(kept)
  @room -= kept.size
  kept == text
}

fn Reader.text(self) -> Text { @received }
fn Reader.set_room(edit self, room: Size) { @room = room }

with Lines = Pending.new(), Output = Reader {}

// Runs `work` with a reader that takes `delay` over each write. Returns whether the log was whole.
fn with_reader(delay: Duration, work: fn()) -> Bool {
  write_beside(work, text => tasks.sleep(delay) is :woke and Output.receive(text)).1
}

test "lines from several tasks all reach a slow reader, each task's in order" {
  simulate(only: [], () => {
    expect with_reader(25ms, () => {
      _ = tasks.map_index(
        3,
        task => for n in 0..4 {
          if n % 2 == 0 { event("{task} {n}") } else { detail("{task} {n}") }
          _ = tasks.sleep(10ms)
        },
      )
    })
  })

  lines = Output.text().lines().map(line => copy line)
  for task in 0..3 {
    expect lines.filter(line => line.starts_with("{task} ")) == List.filled_by(4, n => "{task} {n}")
  }
}

test "a reader that's stuck holds up no work, and the end for 5 s" {
  began = Clock.now()
  is_whole = with_reader(forever, () => {
    for _ in 0..10 {
      event("closed")
      _ = tasks.sleep(1s)
    }

    expect Clock.now() - began == 10s
  })

  expect not is_whole and Clock.now() - began == 15s
}

test "the lines that a flood pushed out are counted, and an event after it is kept" {
  // With its newline, this takes 1 KiB.
  noise = system.unquoted_line("x".repeat(511))
  is_whole = with_reader(1s, () => {
    for _ in 0..8200 { detail("{noise} {noise}") }
    event("alert")
  })

  expect not is_whole
  expect Output.text().ends_with("x\nalert\ndropped lines=8: the log couldn't take them\n")
}

test "the lines of a write that failed are counted once the log works again" {
  is_whole = with_reader(0s, () => {
    Output.set_room(0)
    event("first")
    event("second")
    _ = tasks.sleep(1s)
    Output.set_room(1000)
    event("third")
    _ = tasks.sleep(1s)
    event("fourth")
  })

  expect not is_whole
  expect Output.text() == "\nthird\ndropped lines=2: the log couldn't take them\nfourth\n"
}

test "a line that a full disk cut short doesn't swallow the next" {
  _ = with_reader(0s, () => {
    Output.set_room(3)
    event("closed")
    _ = tasks.sleep(1s)
    Output.set_room(1000)
    event("alert")
  })

  expect Output.text() == "clo\nalert\ndropped lines=1: the log couldn't take them\n"
}

type Room = Int where 0 <= it <= 80

test "however writes are cut short, each line can be found whole or is counted as dropped" (
  rooms: List<Room>,
) {
  _ = with_reader(0s, () => {
    for n, room in rooms + [80] {
      Output.set_room(room)
      event("alert {n}.")
      _ = tasks.sleep(1s)
    }
  })

  text = Output.text()
  lines = text.lines()
  dropped = lines
    .filter_map(
      line => line.strip_prefix("dropped lines=")
        ?.strip_suffix(": the log couldn't take them")
        ?.to_int()
    )
    .sum()
  found = List.filled_by(rooms.size + 1, n => "alert {n}.").count(line => lines.has(line))
  expect found + dropped >= rooms.size + 1
}

test "a log that can't be opened again is written directly, and says so" with Exec = FakeExec() {
  Exec.standard_stream.answer_next(:failed(:denied))
  for _ in 0..2 { Stderr.write.answer_next(:done) }
  expect write_during(() => event("started")).1
  expect Stderr.write.calls is [warning, line]
    and warning.args.bytes.starts_with("blocking ")
    and line.args.bytes == "started\n"
}
