// Thousands of stations can each answer with hundreds of old packets, and reading and logging those
// would hold up the readings that count. So a window's long answers wait in one line, and a station
// isn't asked again until its answer is through.
import semaphore { Semaphore }
import tasks

const longest_short_answer = 4 << 10

// An answer rests at the front of the line, which leaves time for the other stations, here and at
// the gateway.
const rest_per_kib = 8us

// A slow gateway can't keep up even with that. So a station with a long answer also stays away for
// as long as that took to come, once for every this many stations that the gateway serves.
const crowd = 1000

pub shared port LongAnswers = Line { handle, time_away }

pub type Line { front: Semaphore, station_count: Size }

pub fn Line.new(station_count: Size) -> Line { Line { front: Semaphore.new(1), station_count } }

fn Line.handle(edit self, request: semaphore.Request) -> semaphore.Response {
  @front.handle(request)
}

fn Line.time_away(self, took: Duration) -> Duration { took * @station_count / crowd }

// How long an answer rests at the front of the line, and how long after it came its station may be
// asked again.
pub data Delay { rest: Duration, away: Duration }

// Returns none for a short answer, which is never delayed.
pub fn delay_for(answer_size: Size, took: Duration) -> Delay? {
  if answer_size <= longest_short_answer { return none }
  Delay { rest: rest_per_kib * (answer_size >> 10), away: LongAnswers.time_away(took) }
}

pub fn wait_in_line(delay: Delay?) {
  rest = delay?.rest else return
  _ = semaphore.with_permit_from(
    request => LongAnswers.handle(request),
    () => tasks.sleep(rest),
  ) catch _ {
    panic("gathering is never canceled")
  }
}
