// Plays a day a minute at a time.
import ./attendance
import ./day { Day, Minute, minutes_per_day }
import ./old_book { TurnBook }
import ./salon { Salon }

pub data Replay { new: Salon }

// What's needed while the day is under way. `waiting` is in the order that customers are offered.
type Desk {
  book: TurnBook,
  replay: Replay,
  on_floor: List<Size> = [],
  waiting: List<Size> = [],
  punches_done: Size = 0,
  arrivals_done: Size = 0,
}

pub fn play(day: Day) -> Replay {
  var desk = Desk { book: TurnBook.open(), replay: Replay { new: Salon(day) } }
  for now in 0..minutes_per_day {
    desk.replay.change_services(day, now)
    desk.record_punches(day, now)
    desk.greet_arrivals(day, now)
    desk.serve_waiting(day, now)
  }

  // Nobody is seated after midnight, but someone in a chair can still change her mind.
  for now in minutes_per_day..2 * minutes_per_day { desk.replay.change_services(day, now) }

  desk.replay
}

fn Replay.change_services(edit self, day: Day, now: Int) { @new.change_services(day.visits, now) }

fn Desk.record_punches(edit self, day: Day, now: Minute) {
  while day.punches.get(@punches_done) is some(punch) and punch.time == now {
    @on_floor = attendance.record(edit @book, day, punch)
    @punches_done += 1
  }
}

fn Desk.greet_arrivals(edit self, day: Day, now: Minute) {
  while day.visits.get(@arrivals_done) is some(visit) and visit.arrives == now {
    // Appointments go ahead of all the walk-ins.
    place = if visit.kind is :appointment(_) {
      @waiting.count(other => day.visits[other].kind is :appointment(_))
    } else {
      @waiting.size
    }

    @waiting.insert(place, @arrivals_done)
    @arrivals_done += 1
  }
}

// A customer whom nobody can take doesn't hold up those behind her.
fn Desk.serve_waiting(edit self, day: Day, now: Minute) {
  for visit_id in replace(edit @waiting, []) {
    visit = day.visits[visit_id]
    if @replay.new.whose_turn(visit, @on_floor, now) is some(technician) {
      @replay.new.seat(visit_id, visit, technician, now)
    } else if visit.leaves() == now {
      @replay.new.stop_expecting(visit_id, visit)
    } else {
      @waiting.push(visit_id)
    }
  }
}
