// One technician's breaks and the ends of her shifts, as `--protect` honors them.
import ./day { Day, Minute, Minutes }

// A `break` or an `out`. A walk-in or a request that she takes before it has to end by `finish_by`.
// It only has `break_minutes` if it's a break that ends with `back`.
pub data Stop { time: Minute, finish_by: Int, ends_shift: Bool, break_minutes: Minutes? }

// A break that ends with `back`. `punch` is the position of its `break`, which came at `due`.
pub data Break { punch: Size, due: Minute, start: Int, minutes: Minutes }

// She's free again in this minute.
pub fn Break.end(self) -> Int { @start + @minutes }

// How the old book times it.
pub fn Break.as_punched(self) -> Break { Break { ..self, start: @due } }

// It's empty in a book that doesn't look ahead to punches.
pub data TimeOff { stops: List<Stop> = [], breaks: List<Break> = [] }

pub fn TimeOff.new(day: Day, technician: Size, protect: Minutes?) -> TimeOff {
  var time_off = TimeOff {}
  leeway = protect else return time_off
  for at, punch in day.punches {
    if punch.technician != technician or punch.kind.starts_work { continue }
    break_minutes = break_length(day, at)
    time_off.stops.push(Stop {
      time: punch.time,
      finish_by: punch.time + leeway,
      ends_shift: punch.kind is :clock_out,
      break_minutes,
    })

    if break_minutes is some(minutes) {
      time_off.breaks.push(Break { punch: at, due: punch.time, start: punch.time, minutes })
    }
  }

  time_off
}

// Returns none unless this punch is a `break`, and her next is a `back`.
fn break_length(day: Day, at: Size) -> Minutes? {
  punch = day.punches[at]
  if punch.kind is not :start_break { return none }
  next = try day.punches[at + 1..].first_where(each => each.technician == punch.technician)
  if next.kind is :end_break { next.time - punch.time } else { none }
}

// Puts off the breaks that can't start in this minute. A start is final once its minute has come,
// and until then it's the earliest that it could be.
pub fn TimeOff.move_breaks(edit self, has_customer: Bool, now: Int) {
  var earliest = if has_customer { now + 1 } else { now }
  for edit rest in @breaks {
    if rest.start >= now { rest.start = max(rest.start, earliest) }
    earliest = max(earliest, rest.end())
  }
}

// This and `break_at` are asked for each waiting customer in each minute, hence the binary
// searches.
pub fn TimeOff.next_stop(self, now: Int) -> Stop? {
  @stops.get(@stops.partition_point(stop => stop.time <= now))
}

pub fn TimeOff.break_at(self, now: Int) -> Break? {
  next = try @breaks.get(@breaks.partition_point(rest => rest.end() <= now))
  if next.start <= now { next } else { none }
}
