// Puts closed windows back in order, and counts those that follow one another.
import ./quorum { Summary }

// Windows are numbered from 0. `waiting` has those that closed before an earlier one did.
pub type Lineup { pub readonly next: Int, waiting: Map<Int, Summary> }

pub fn Lineup.new() -> Lineup { Lineup { next: 0, waiting: Map() } }

pub fn Lineup.add(edit self, number: Int, take summary: Summary) { @waiting[number] = summary }

// Returns the next window and its number, if it has closed.
pub fn Lineup.pop(edit self) -> (Int, Summary)? {
  claim (result is none) == not (old @waiting).has(old @next)
  claim if result is some((number, summary)) {
    number == old @next and (old @waiting).get(number) == summary and @next == number + 1
  } else {
    @next == old @next
  }

  summary = try @waiting.swap_remove(@next)
  @next += 1
  (@next - 1, summary)
}

pub type Row {
  pub readonly size: Int,
  end: Moment?,
  pub readonly members: ProofOnly<List<Summary>>,
}
  claim @size == @members.size and @end == @members.last()?.window.end
  claim every i in 1..@members.size { @members[i - 1].window.end == @members[i].window.start }

pub fn Row.new() -> Row { Row { size: 0, end: none, members: proof_only([]) } }

// A window that doesn't start where the row ends, as after skipped ones, begins a new row.
pub fn Row.extend(edit self, summary: Summary) {
  spec follows = (old @members).last()?.window.end == summary.window.start
  claim @members == if follows { old @members + [summary] } else { [summary] }

  if @end != summary.window.start { self = Row.new() }
  @size += 1
  @end = summary.window.end
  @members = proof_only(@members + [summary])
}
