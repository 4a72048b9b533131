// The monitor's log. `Log.line` would stop every task while standard error is full, so lines go
// into a backlog, and one task of their own writes them.
import exec { Exec }
import net { ConnId, Net }
import tasks
import unix { Stderr }
import ./backlog { Backlog, Kind }

// How long the reader has to take the rest of the log, once the monitor's work is done.
pub const longest_flush = 5s

const changed = tasks.Notify.new()

pub shared port Lines = Pending { add, close, is_closed, next_batch }

pub type Pending { backlog: Backlog, closed: Bool }

type Batch { lines: Backlog, is_last: Bool }

pub fn Pending.new() -> Pending { Pending { backlog: Backlog.new(), closed: false } }

fn Pending.add(edit self, kind: Kind, line: Str) {
  @backlog.add(kind, line)
  changed.wake_all()
}

fn Pending.close(edit self) {
  @closed = true
  changed.wake_all()
}

fn Pending.is_closed(self) -> Bool { @closed }

fn Pending.next_batch(edit self) -> Batch? {
  if @backlog.is_empty() and not @closed { return none }
  Batch { lines: replace(edit @backlog, Backlog.new()), is_last: @closed }
}

// Logs what became of the run, a window or a page.
pub fn event(line: LogLine) { Lines.add(:event, line) }

// Logs something that can come in floods, as it does from a station that's stuck.
pub fn detail(line: LogLine) { Lines.add(:detail, line) }

// Runs `work` while its log is written to standard error, and also returns whether every line was.
pub fn write_during<R>(work: fn() -> R) -> (R, Bool) {
  stream = open_stream()
  write_beside(work, text => write_to(stream, text))
}

// A cancel only reaches `work`, since a stop has to be logged too.
fn write_beside<R>(work: fn() -> R, write: concurrent fn(Str) -> Bool) -> (R, Bool) {
  tasks.all(
    () => {
      outcome = work()
      Lines.close()
      outcome
    },
    () => tasks.uncanceled(forever, () => {
      tasks.cancel_when(() => write_until_closed(write), wait_until_flush_is_overdue)
    }),
  )
}

fn wait_until_flush_is_overdue() {
  if changed.wait_until(forever, () => Lines.is_closed()) { _ = tasks.sleep(longest_flush) }
}

// Returns standard error in a form that only makes its own writer wait, if the system allows that.
fn open_stream() -> ConnId? {
  match Exec.standard_stream(:error) {
    :ok(stream) => stream
    :failed(why) => {
      event("blocking log: it can't be opened again, so keep reading it: {why}")
      none
    }
  }
}

fn write_to(stream: ConnId?, text: Str) -> Bool {
  if stream is some(open) { Net.write(open, text) is :sent } else { Stderr.write(text) is :done }
}

// Returns whether every line was written. A write that fails doesn't end it, since a disk can be
// cleared and a named pipe can get a new reader.
fn write_until_closed(write: fn(Str) -> Bool) -> Bool {
  var is_whole = true, is_written = true, unreported = 0
  while changed.wait_for_item(() => Lines.next_batch()) is :ok(batch) {
    unreported += batch.lines.dropped
    notice = if unreported > 0 {
      "dropped lines={unreported}: the log couldn't take them\n"
    } else {
      ""
    }

    // A write that failed may have left part of a line.
    fresh_line = if is_written { "" } else { "\n" }
    is_written = write(fresh_line + batch.lines.text + notice)
    is_whole = is_whole and is_written and unreported == 0
    unreported = if is_written { 0 } else { unreported + batch.lines.kept }
    if batch.is_last { return is_whole }
  }

  false
}
