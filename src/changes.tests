// A service that's changed in the chair.
import ./day { clock }
import ./helpers { by_new_book, day_of, opening_with }
import ./replay { play }

// Returns the service that the first customer ended up with, when it ended, and the two counts.
fn after_changes(visit: Str) -> (Text, Text, List<Int>) {
  salon = play(opening_with([visit])).new
  ticket = (salon.seating(0) else panic("she's seated")).ticket
  (ticket.service.name, clock(ticket.end), [salon.halves(0), salon.halves(1)])
}

test "a change in the chair moves the count by the difference" {
  expect after_changes("09:00 walk-in Ana: Polish, changes to Gel after 10 min")
    == ("Gel", "09:45", [2, 0])
  expect after_changes("09:00 walk-in Ana: Gel, changes to Acrylic after 10 min")
    == ("Acrylic", "10:15", [2, 0])
  expect after_changes("09:00 walk-in Ana: Gel, changes to Polish after 20 min")
    == ("Polish", "09:20", [1, 0])
  expect after_changes(
    "23:59 walk-in Ana: Polish, changes to Gel after 5 min, changes to Acrylic after 40 min"
  ) == ("Acrylic", "25:14", [2, 0])
}

test "the latest change that a day can have is still made" {
  day = day_of([
    "service Marathon: 1440 min, $900, full turn",
    "technician Kim: Marathon, Polish",
    "23:59 in Kim",
    "23:59 walk-in Ana: Marathon, changes to Polish after 1439 min",
  ])
  ticket = (play(day).new.seating(0) else panic("she's seated")).ticket
  expect ticket.service.name == "Polish" and clock(ticket.end) == "47:58"
}

test "a change that the technician can't do is refused" {
  expect after_changes("09:00 walk-in Ana: Polish, asks for Mai, changes to Acrylic after 5 min")
    == ("Polish", "09:15", [0, 1])
}

test "a change that overruns makes an appointment wait, though it still goes first" {
  expect by_new_book([
    "10:40 walk-in Ana: Polish, changes to Gel after 5 min",
    "10:45 walk-in Bea: Acrylic",
    "11:00 appointment Zoe: Gel, with Linh",
  ]) == ["Linh 10:40", "Linh 12:10", "Linh 11:25"]
}
