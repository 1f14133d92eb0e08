// One technician's breaks and the ends of her shifts, as `--protect` honors them.
import ./day { Day, Minute, Minutes }

// A `break` or an `out`. A walk-in or a request that she takes before it has to end by `finish_by`.
pub data Stop { time: Minute, finish_by: Int, ends_shift: Bool }

// It's empty in a book that doesn't look ahead to punches.
pub data TimeOff { stops: List<Stop> = [] }

pub fn TimeOff.new(day: Day, technician: Size, protect: Minutes?) -> TimeOff {
  var time_off = TimeOff {}
  leeway = protect else return time_off
  for punch in day.punches {
    if punch.technician != technician or punch.kind.starts_work { continue }
    time_off.stops.push(Stop {
      time: punch.time,
      finish_by: punch.time + leeway,
      ends_shift: punch.kind is :clock_out,
    })
  }

  time_off
}

// This is asked for each waiting customer in each minute, hence the binary search.
pub fn TimeOff.next_stop(self, now: Int) -> Stop? {
  @stops.get(@stops.partition_point(stop => stop.time <= now))
}
