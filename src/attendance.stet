// Attendance isn't replaced. Both books learn who is working from the Python sheet.
import ./day { Day, Punch }
import ./day_file { BadLine }
import ./old_book { TurnBook, WrongAnswer }

// Records a punch, and returns who is on the floor after it, in the order that breaks ties.
pub fn record(edit book: TurnBook, day: Day, punch: Punch) -> List<Size> {
  book.punch(day.name_of(punch.technician), punch.kind) catch e {
    fail BadLine { line: punch.line, message: e.reason }
  }

  var on_floor = List<Size>()
  for name in book.on_floor() {
    technician = day.technician_named(name)
      else fail WrongAnswer { message: "its sheet has '{name}', who isn't on the staff" }
    on_floor.push(technician)
  }

  on_floor
}
