// What the last run may have done. Nothing is saved, so a run can't know. But it begins with the
// earliest window whose deadline is still ahead, so its first few may have ended before it began,
// and a run that has just been stopped may have paged for those.
import ./windows { Window }

// Windows go by their numbers in this run, from 0. The first `shared_windows` had already ended.
pub type LastRun { shared_windows: Int }

// For a run that `began` at this moment, with the window `first`.
pub fn LastRun.before(began: Moment, first: Window) -> LastRun {
  LastRun { shared_windows: (began - first.start) / (first.end - first.start) }
}

// Whether it may have watched a later window than this one, and paged for shaking there.
pub fn LastRun.may_have_watched_past(self, number: Int) -> Bool {
  next = number + 1
  next < @shared_windows
}

// Whether it may have found a calm row between these two shaking windows, and sent a clear.
pub fn LastRun.may_have_cleared_between(self, earlier: Int, later: Int, clear_after: Int) -> Bool {
  watched_between = min(later, @shared_windows) - (earlier + 1)
  watched_between >= clear_after
}
