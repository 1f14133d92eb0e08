// Attendance isn't replaced. Both books learn who is working from the Python sheet.
import ./day { Day, Punch, clock }
import ./day_file { BadLine }
import ./old_book { TurnBook, WrongAnswer }
import ./rules

// Records a punch, and returns who is on the floor after it, in the order that breaks ties.
pub fn record(edit book: TurnBook, day: Day, punch: Punch, was_on_floor: [Size]) -> List<Size> {
  // A punch puts its technician on the floor or takes her off it, and moves nobody else.
  claim if succeeds {
    every id in 0..day.technicians.size {
      result.has(id)
        == if id == punch.technician {
          punch.kind is :clock_in | :end_break
        } else {
          was_on_floor.has(id)
        }
    }
  }

  claim if succeeds {
    every id in result { id < day.technicians.size }
  }

  claim if succeeds { rules.is_in_order_for_ties(day, result) }

  book.punch(day.name_of(punch.technician), punch.kind) catch e {
    fail BadLine { line: punch.line, message: e.reason }
  }

  var on_floor = List<Size>()
  for name in book.on_floor() {
    technician = day.technician_named(name)
      else fail WrongAnswer { message: "its sheet has '{name}', who isn't on the staff" }
    on_floor.push(technician)
  }

  for id, technician in day.technicians {
    is_working = if id == punch.technician { punch.kind.starts_work } else { was_on_floor.has(id) }
    if on_floor.has(id) != is_working {
      fail WrongAnswer {
        message: "its sheet is wrong about {technician.name} at {clock(punch.time)}",
      }
    }
  }

  if not on_floor.map(id => day.place_for_ties(id)).is_sorted() {
    fail WrongAnswer { message: "its sheet isn't in order of clocking in at {clock(punch.time)}" }
  }

  on_floor
}
