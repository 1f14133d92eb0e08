// Plays a day a minute at a time, in two salons side by side. They have the same customers and the
// same attendance, but the old book runs one and the new book the other.
import ./attendance
import ./causes { Parting }
import ./day { Day, Minute, minutes_per_day }
import ./old_book { Tally, TurnBook }
import ./old_turns
import ./rules { is_present, is_working, only_seats_suitably }
import ./salon { Salon }

// `partings` has each visit that the books didn't give to the same technician at the same time.
// `old_tallies` has the old book's rows at the end of the day.
pub data Replay {
  old: Salon,
  new: Salon,
  partings: Map<Size, Parting> = Map(),
  old_tallies: List<Tally> = [],
}

// What's needed while the day is under way. `waiting` has the customers who are waiting in either
// salon, in the order that they're offered.
type Desk {
  book: TurnBook,
  replay: Replay,
  on_floor: List<Size> = [],
  waiting: List<Size> = [],
  punches_done: Size = 0,
  arrivals_done: Size = 0,
}

// What's true of both salons all day long.
spec fn Replay.is_sound(self, day: Day) -> Bool {
  @old.has_staff_of(day)
    and @new.has_staff_of(day)
    and only_seats_suitably(day, @old)
    and only_seats_suitably(day, @new)
}

// Just the punches up to this minute have been recorded, and the floor is as they leave it.
spec fn Desk.has_floor_at(self, day: Day, minute: Int) -> Bool {
  @punches_done <= day.punches.size
    and every id, punch in day.punches { (id < @punches_done) == (punch.time <= minute) }
    and every id in @on_floor { id < day.technicians.size }
    and every id in 0..day.technicians.size {
      @on_floor.has(id) == is_working(day.punches, id, minute)
    }
}

// Just the customers who came by `came_by` have been greeted, and those in line are there at `now`.
spec fn Desk.has_line_at(self, day: Day, came_by: Int, now: Int) -> Bool {
  @arrivals_done <= day.visits.size
    and every id, visit in day.visits { (id < @arrivals_done) == (visit.arrives <= came_by) }
    and every id in @waiting { id < @arrivals_done and is_present(day.visits[id], now) }
}

pub fn play(day: Day) -> Replay {
  // In neither book is a technician given a customer on a break or while clocked out, or one whose
  // service she doesn't do, or one who asked for or booked someone else.
  claim if succeeds {
    only_seats_suitably(day, result.old) and only_seats_suitably(day, result.new)
  }

  var desk = Desk {
    book: TurnBook.open(day.technicians),
    replay: Replay { old: Salon(day), new: Salon(day) },
  }

  for now in 0..minutes_per_day {
    invariant desk.replay.is_sound(day)
    invariant desk.has_floor_at(day, now - 1) and desk.has_line_at(day, now - 1, now)

    desk.replay.change_services(day, now)
    desk.record_punches(day, now)
    desk.greet_arrivals(day, now)
    desk.serve_waiting(day, now)
  }

  // Nobody is seated after midnight, but someone in a chair can still change her mind.
  for now in minutes_per_day..2 * minutes_per_day {
    invariant desk.replay.is_sound(day)

    desk.replay.change_services(day, now)
  }

  desk.replay.old_tallies = old_turns.tallies(desk.book, day)
  desk.replay
}

fn Replay.change_services(edit self, day: Day, now: Int) {
  proved require @is_sound(day)
  claim @is_sound(day)

  @old.change_services(day.visits, now)
  @new.change_services(day.visits, now)
}

fn Desk.record_punches(edit self, day: Day, now: Minute) {
  proved require @has_floor_at(day, now - 1)
  claim if succeeds { @has_floor_at(day, now) }

  while day.punches.get(@punches_done) is some(punch) and punch.time == now {
    invariant @punches_done <= day.punches.size
    invariant every id, each in day.punches {
      if id < @punches_done { each.time <= now } else { each.time >= now }
    }

    invariant every id in @on_floor { id < day.technicians.size }
    invariant every id in 0..day.technicians.size {
      @on_floor.has(id) == is_working(day.punches[..@punches_done], id, now)
    }

    @on_floor = attendance.record(edit @book, day, punch, @on_floor)
    @punches_done += 1
  }
}

fn Desk.greet_arrivals(edit self, day: Day, now: Minute) {
  proved require @has_line_at(day, now - 1, now)
  claim @has_line_at(day, now, now)

  while day.visits.get(@arrivals_done) is some(visit) and visit.arrives == now {
    invariant @arrivals_done <= day.visits.size
    invariant every id, each in day.visits {
      if id < @arrivals_done { each.arrives <= now } else { each.arrives >= now }
    }

    invariant every id in @waiting { id < @arrivals_done and is_present(day.visits[id], now) }

    // Appointments go ahead of all the walk-ins.
    place = if visit.kind is :appointment(_) {
      @waiting.count(other => day.visits[other].kind is :appointment(_))
    } else {
      @waiting.size
    }

    @waiting.insert(place, @arrivals_done)
    @arrivals_done += 1
  }
}

// A customer whom nobody can take doesn't hold up those behind her.
fn Desk.serve_waiting(edit self, day: Day, now: Minute) {
  proved require @replay.is_sound(day) and @has_floor_at(day, now) and @has_line_at(day, now, now)
  claim if succeeds {
    @replay.is_sound(day) and @has_floor_at(day, now) and @has_line_at(day, now, now + 1)
  }

  for visit_id in replace(edit @waiting, []) {
    invariant @replay.is_sound(day) and @has_floor_at(day, now) and @has_line_at(day, now, now + 1)

    visit = day.visits[visit_id]
    @offer(day, visit_id, now)
    if visit.leaves() == now {
      @replay.old.stop_expecting(visit_id, visit)
      @replay.new.stop_expecting(visit_id, visit)
    } else if not (@replay.old.has_seated(visit_id) and @replay.new.has_seated(visit_id)) {
      @waiting.push(visit_id)
    }
  }
}

// Offers a customer to each book that hasn't seated her yet.
fn Desk.offer(edit self, day: Day, visit_id: Size, now: Minute) {
  proved require @replay.is_sound(day) and @has_floor_at(day, now)
  proved require day.visits.get(visit_id) is some(visit) and is_present(visit, now)
  claim if succeeds { @replay.is_sound(day) }

  visit = day.visits[visit_id]
  waits_in_old = not @replay.old.has_seated(visit_id)
  waits_in_new = not @replay.new.has_seated(visit_id)
  old_pick = if waits_in_old {
    old_turns.assign(edit @book, day, @replay.old, visit, @on_floor, now)
  } else {
    none
  }

  new_pick = if waits_in_new { @replay.new.whose_turn(visit, @on_floor, now) } else { none }

  if waits_in_old
      and waits_in_new
      and causes.find(day, visit, @replay.old, old_pick, @replay.new, new_pick, now)
        is some(cause) {
    @replay.partings[visit_id] = Parting { time: now, cause }
  }

  if old_pick is some(pick) { @replay.old.seat(visit_id, visit, pick.technician, now) }
  if new_pick is some(technician) { @replay.new.seat(visit_id, visit, technician, now) }
}
