// One technician's breaks and the ends of her shifts, as `--protect` honors them.
import ./day { Day, Minute, Minutes, Punch }
import ./rules

// How the new book honors time off. `leeway` is the N of `--protect N`: how far a walk-in or a
// request may run past a stop. Without that option there's no Protection, and so no last calls.
pub data Protection { leeway: Minutes, gives_last_calls: Bool = false }

pub type StopKind =
  | movable_break(Minutes)  // A break that ends with `back`, and its length.
  | open_break              // A break that ends with `out`, or never.
  | end_of_shift

// A `break` or an `out`. A walk-in or a request that she takes before it has to end by `finish_by`.
pub data Stop { time: Minute, finish_by: Int, kind: StopKind }

// A break that ends with `back`. `punch` is the position of its `break`, which came at `due`.
pub data Break { punch: Size, due: Minute, start: Int, minutes: Minutes }

// She's free again in this minute.
pub fn Break.end(self) -> Int { @start + @minutes }

// How the old book times it.
pub fn Break.as_punched(self) -> Break { Break { ..self, start: @due } }

// It's empty in a book that doesn't look ahead to punches.
pub type TimeOff { pub readonly stops: List<Stop> = [], pub readonly breaks: List<Break> = [] }
  claim every later in 0..@stops.size {
    every earlier in 0..later { @stops[earlier].time <= @stops[later].time }
  }

  // No break starts before its punch, or before her earlier ones are over.
  claim every rest in @breaks { rest.due <= rest.start }
  claim every at, later in @breaks {
    every earlier in @breaks[..at] { earlier.comes_before(later) }
  }

spec fn Break.comes_before(self, later: Break) -> Bool {
  @punch < later.punch and @due <= later.due and @start + @minutes <= later.start
}

pub fn TimeOff.new(day: Day, technician: Size, protection: Protection?) -> TimeOff {
  claim result.has_stops_of(day, technician, protection)
  claim rules.are_her_breaks(day, protection, technician, result.breaks)
  claim every rest in result.breaks { rest.start == rest.due }

  leeway = protection?.leeway else return TimeOff {}
  var stops = List<Stop>(), breaks = List<Break>()
  for at, punch in day.punches {
    invariant every minute: Int {
      stops.first_where(stop => stop.time > minute)
        == if rules.stop_after(day, technician, minute) is some(found) and found < at {
          stop_at(day, found, leeway)
        } else {
          none
        }
    }

    invariant every start: Int {
      every end: Int {
        spec_back_by_stops(stops, start, end)
          == rules.spec_back_by_punches(day, technician, start, end, at)
      }
    }

    invariant every stop in stops {
      every later in at..day.punches.size { stop.time <= day.punches[later].time }
    }

    invariant every rest in breaks {
      rest.punch < at and rest.start == rest.due and rules.is_her_break(day, technician, rest)
    }

    if punch.technician != technician or punch.kind.starts_work { continue }
    kind = stop_kind(day, at)
    stops.push(Stop { time: punch.time, finish_by: punch.time + leeway, kind })
    if kind is :movable_break(minutes) {
      breaks.push(Break { punch: at, due: punch.time, start: punch.time, minutes })
    }
  }

  TimeOff { stops, breaks }
}

spec fn stop_at(day: Day, at: Int, leeway: Minutes) -> Stop? {
  punch = try day.punches.get(at)
  kind: StopKind = match (punch.kind, rules.break_length(day, at)) {
    (:clock_out, _) => :end_of_shift
    (_, some(minutes)) => :movable_break(minutes)
    (_, none) => :open_break
  }

  Stop { time: punch.time, finish_by: punch.time + leeway, kind }
}

spec fn has_outs_of(stops: [Stop], punches: [Punch], technician: Size) -> Bool {
  are_hers = every stop in stops {
    stop.kind is not :end_of_shift or any punch in punches {
      punch.technician == technician and punch.kind is :clock_out and punch.time == stop.time
    }
  }

  are_hers and every punch in punches {
    if punch.technician == technician and punch.kind is :clock_out {
      any stop in stops { stop.kind is :end_of_shift and stop.time == punch.time }
    }
  }
}

// Whether, in any minute, her next stop here is the one that the day's punches give, and so are her
// `out`s and when she'd be back after any service.
pub spec fn TimeOff.has_stops_of(
  self,
  day: Day,
  technician: Size,
  protection: Protection?,
) -> Bool {
  leeway = protection?.leeway else return @stops.is_empty()
  has_next_stops = every minute: Int {
    @stops.first_where(stop => stop.time > minute)
      == if rules.stop_after(day, technician, minute) is some(at) {
        stop_at(day, at, leeway)
      } else {
        none
      }
  }

  has_next_stops and has_outs_of(@stops, day.punches, technician) and every start: Int {
    every end: Int {
      spec_back_by_stops(@stops, start, end)
        == rules.spec_back_by_punches(day, technician, start, end, day.punches.size)
    }
  }
}

// `at` is the position of a `break` or an `out`.
fn stop_kind(day: Day, at: Size) -> StopKind {
  if day.punches[at].kind is :clock_out { return :end_of_shift }
  if break_length(day, at) is some(minutes) { :movable_break(minutes) } else { :open_break }
}

// Returns none unless this punch is a `break`, and her next is a `back`.
fn break_length(day: Day, at: Size) -> Minutes? {
  claim result == rules.break_length(day, at)

  punch = day.punches[at]
  if punch.kind is not :start_break { return none }
  next = try day.punches[at + 1..].first_where(each => each.technician == punch.technician)
  if next.kind is :end_break { next.time - punch.time } else { none }
}

// Whether this is `before`, with each break that hadn't started put off just as far as it has to
// be.
pub spec fn TimeOff.is_moved_from(self, before: TimeOff, has_customer: Bool, now: Int) -> Bool {
  chair_is_empty = if has_customer { now + 1 } else { now }
  @stops == before.stops and @breaks.size == before.breaks.size and every at in 0..@breaks.size {
    is_put_off(@breaks, at, before.breaks[at], chair_is_empty, now)
  }
}

spec fn is_put_off(breaks: [Break], at: Int, was: Break, until: Int, now: Int) -> Bool {
  breaks.get(at) is some(rest)
    and rest == Break { ..was, start: rest.start }
    and rest.start
      == if was.start < now { was.start } else { max(was.start, ready_at(breaks, at, until)) }
}

spec fn ready_at(breaks: [Break], at: Int, until: Int) -> Int {
  if breaks.get(at - 1) is some(last) { max(until, last.start + last.minutes) } else { until }
}

// Puts off the breaks that can't start in this minute. A start is final once its minute has come,
// and until then it's the earliest that it could be.
pub fn TimeOff.move_breaks(edit self, has_customer: Bool, now: Int) {
  claim @is_moved_from(old self, has_customer, now)

  var earliest = if has_customer { now + 1 } else { now }
  spec until = earliest
  for at, edit rest in @breaks {
    invariant earliest == ready_at(@breaks, at, until)

    // Each break so far has been put off just as far as it has to be.
    invariant every done in 0..at { is_put_off(@breaks, done, (old @breaks)[done], until, now) }

    if rest.start >= now { rest.start = max(rest.start, earliest) }
    earliest = max(earliest, rest.end())
  }
}

// This and those below are asked for each waiting customer in each minute, hence the binary
// searches.
pub fn TimeOff.next_stop(self, now: Int) -> Stop? {
  claim result == @stops.first_where(stop => stop.time > now)

  @stops.get(@stops.partition_point(stop => stop.time <= now))
}

// When she'd be back from the break that a service until `end` would move, and from each later one
// that it would push. Returns none if it would move no break.
pub fn TimeOff.back_time(self, now: Int, end: Int) -> Int? {
  claim result == spec_back_by_stops(@stops, now, end)

  var back: Int? = none
  for at in @stops.partition_point(stop => stop.time <= now)..@stops.size {
    invariant back == spec_back_by_stops(@stops[..at], now, end)

    free_at = back else end
    if free_at <= @stops[at].time { break }
    if @stops[at].kind is :movable_break(minutes) { back = free_at + minutes }
  }

  back
}

// What `TimeOff.back_time` has to return, going through all of her stops with no search. In turn,
// `TimeOff.has_stops_of` checks this against the day's punches.
pub spec fn spec_back_by_stops(stops: [Stop], start: Int, end: Int) -> Int? {
  last = try stops.last()
  back = spec_back_by_stops(stops[..stops.size - 1], start, end)
  free_at = back else end
  if start < last.time < free_at and last.kind is :movable_break(minutes) {
    free_at + minutes
  } else {
    back
  }
}

pub fn TimeOff.next_out(self, now: Int) -> Minute? {
  claim result == @stops.first_where(stop => stop.kind is :end_of_shift and stop.time > now)?.time

  to_come = @stops[@stops.partition_point(stop => stop.time <= now)..]
  to_come.first_where(stop => stop.kind is :end_of_shift)?.time
}

pub fn TimeOff.break_at(self, now: Int) -> Break? {
  claim if result is some(found) {
    @breaks.has(found) and found.start <= now < found.start + found.minutes
  } else {
    every rest in @breaks { not rest.start <= now < rest.start + rest.minutes }
  }

  next = try @breaks.get(@breaks.partition_point(rest => rest.end() <= now))
  if next.start <= now { next } else { none }
}
