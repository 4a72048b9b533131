// A station has two askers for each window, and each has at most one request open. One is up, and
// makes the new requests. The other stands by, or waits on an older request that's overdue.
import tasks

pub type Asker = first | second

pub type Outcome = in_time | late | missing(why: LogLine)

pub shared port Turns = Rota {
  is_up,
  take_turn,
  hand_over,
  stand_by,
  note,
  close,
  has_packet,
  is_over,
  outcome,
}

pub type Rota {
  changed: tasks.Notify,
  up: Asker = :first,
  is_other_waiting: Bool = false,  // for an answer
  taken: Int = 0,
  is_closed: Bool = false,
  so_far: Outcome,
}

// `changed` is woken when the turn passes, and when the asking is over.
pub fn Rota.new(changed: tasks.Notify) -> Rota {
  Rota { changed, so_far: :missing("there was no time to ask") }
}

fn Rota.is_up(self, asker: Asker) -> Bool { @up == asker }

// Returns how many turns came before this one.
fn Rota.take_turn(edit self) -> Int {
  @taken += 1
  @taken - 1
}

// The latest request is overdue. If it's also the oldest, this passes the turn on so that it can
// stay open, and returns true.
fn Rota.hand_over(edit self) -> Bool {
  if @is_other_waiting { return false }

  @up = if @up is :first { :second } else { :first }
  @is_other_waiting = true
  @changed.wake_all()
  true
}

// Notes that this asker has no request open.
fn Rota.stand_by(edit self, asker: Asker) {
  if asker != @up { @is_other_waiting = false }
}

// Notes how a request ended. Once the station's packet has come, nothing changes the outcome.
fn Rota.note(edit self, take outcome: Outcome) {
  if @has_packet() { return }

  @so_far = outcome
  if @has_packet() { @close() }
}

// Ends the turns, but not a request that's open.
fn Rota.close(edit self) {
  @is_closed = true
  @changed.wake_all()
}

fn Rota.has_packet(self) -> Bool { @so_far is :in_time | :late }
fn Rota.is_over(self) -> Bool { @is_closed }
fn Rota.outcome(self) -> Outcome { @so_far }
