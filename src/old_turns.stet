// Asks the Python book whose turn it is, and checks that its answer is possible.
import ./day { Day, Minute, Visit }
import ./old_book { Tally, TurnBook, WrongAnswer }
import ./salon { Salon }

// `tallies` has each technician's row as it stood before the pick was written down.
pub data OldPick { technician: Size, tallies: List<Tally> }

// The old book neither looks ahead nor moves a break, so on the floor its only obstacle is a
// customer in her chair.
fn could_start(salon: Salon, technician: Size, visit: Visit, now: Minute) -> Bool {
  salon.is_eligible(technician, visit) and salon.stations[technician].row.in_chair(now) is none
}

// Python is only asked once somebody could start, and not in every minute that a customer waits.
pub fn assign(
  edit book: TurnBook,
  day: Day,
  salon: Salon,
  visit: Visit,
  on_floor: [Size],
  now: Minute,
) -> OldPick? {
  if not on_floor.any(technician => could_start(salon, technician, visit, now)) { return none }

  wanted: Text? = visit.wanted().map(technician => day.technicians[technician].name)
  var busy = List<Text>()
  for station in salon.stations {
    if station.row.in_chair(now) is not none { busy.push(station.technician.name) }
  }

  rows_before = tallies(book, day)
  name = book.assign(visit.service.name, visit.service.worth, wanted, busy)
    else fail WrongAnswer { message: "it left {visit.customer} waiting for no reason" }
  if day.technician_named(name) is some(pick)
      and on_floor.has(pick)
      and could_start(salon, pick, visit, now) {
    return OldPick { technician: pick, tallies: rows_before }
  }

  fail WrongAnswer { message: "it gave {visit.customer} to '{name}', who can't take her" }
}

// Returns each technician's row as it stands.
pub fn tallies(book: TurnBook, day: Day) -> List<Tally> {
  rows = book.tallies(day.technicians.map(technician => technician.name))
  if rows.size != day.technicians.size { fail WrongAnswer { message: "it has the wrong rows" } }
  rows
}
