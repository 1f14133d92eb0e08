import ./day { clock }
import ./helpers { by_new_book, day_of, opening_with, seatings }
import ./old_book { OldBook, WrongAnswer }

test "a walk-in goes to the fewest turns, and a tie to whoever clocked in first" {
  expect by_new_book(["09:00 walk-in Ana: Gel", "10:00 walk-in Bea: Gel", "11:00 walk-in Cy: Gel"])
    == ["Linh 09:00", "Mai 10:00", "Linh 11:00"]

  day = day_of(["08:59 in Mai", "09:00 in Linh", "09:00 walk-in Ana: Gel"])
  expect seatings(day, play(day).new) == ["Mai 09:00"]
}

test "the new book counts a half turn at once" {
  expect by_new_book([
    "09:00 walk-in Ana: Polish",
    "10:00 walk-in Bea: Gel",
    "11:00 walk-in Cy: Polish",
  ]) == ["Linh 09:00", "Mai 10:00", "Linh 11:00"]
}

test "in the new book, being passed over for a skill or a break costs nothing" {
  expect by_new_book([
    "09:00 walk-in Ana: Gel",
    "10:00 walk-in Bea: Acrylic",
    "11:20 break Mai",
    "11:20 walk-in Cy: Gel",
    "12:30 back Mai",
    "12:30 walk-in Di: Gel",
  ]) == ["Linh 09:00", "Linh 10:00", "Linh 11:20", "Mai 12:30"]
}

test "customers wait in order, but one who can't be taken holds nobody up" {
  expect by_new_book([
    "09:00 walk-in Ana: Gel",
    "09:01 walk-in Bea: Acrylic",
    "09:02 walk-in Cy: Gel",
    "09:03 walk-in Di: Polish",
  ]) == ["Linh 09:00", "Linh 09:45", "Mai 09:02", "Mai 09:47"]
}

test "a customer can be seated in the last minute of her patience, and no later" {
  expect by_new_book(["09:00 walk-in Ana: Gel", "09:15 walk-in Bea: Acrylic, waits 30 min"])
    == ["Linh 09:00", "Linh 09:45"]
  expect by_new_book(["09:00 walk-in Ana: Gel", "09:15 walk-in Bea: Acrylic, waits 29 min"])
    == ["Linh 09:00", "nobody"]
}

test "a technician who punches out finishes her customer, and takes no more" {
  expect by_new_book(["09:00 walk-in Ana: Gel", "09:10 out Linh", "09:20 walk-in Bea: Acrylic"])
    == ["Linh 09:00", "nobody"]
}

test "the first and last minutes of the day are played" {
  day = day_of(["00:00 in Mai", "00:00 walk-in Ana: Gel", "23:59 walk-in Bea: Gel, waits 1440 min"])
  expect seatings(day, play(day).new) == ["Mai 00:00", "Mai 23:59"]
}

test "a request waits for her technician, and counts as a turn in the new book" {
  expect by_new_book(["09:00 walk-in Ana: Gel", "09:10 walk-in Bea: Gel, asks for Linh"])
    == ["Linh 09:00", "Linh 09:45"]
  expect by_new_book(["09:00 walk-in Ana: Gel, asks for Linh", "10:00 walk-in Bea: Gel"])
    == ["Linh 09:00", "Mai 10:00"]
}

test "a walk-in has to be finished by the next appointment, to the minute" {
  booked = "11:00 appointment Zoe: Gel, with Linh"
  expect by_new_book(["10:15 walk-in Ana: Gel", booked]) == ["Linh 10:15", "Linh 11:00"]
  expect by_new_book(["10:16 walk-in Ana: Gel", booked]) == ["Mai 10:16", "Linh 11:00"]
  expect by_new_book(["10:16 walk-in Ana: Gel, asks for Linh", booked])
    == ["Linh 11:45", "Linh 11:00"]
}

test "appointments that overlap are seated in order" {
  expect by_new_book([
    "11:00 appointment Yan: Gel, with Linh",
    "11:30 appointment Zoe: Gel, with Linh",
  ]) == ["Linh 11:00", "Linh 11:45"]
}

test "an appointment that has left no longer keeps her technician from walk-ins" {
  expect by_new_book([
    "10:50 break Linh",
    "11:00 appointment Zoe: Gel, with Linh, waits 10 min",
    "11:05 walk-in Ana: Acrylic",
    "11:30 back Linh",
  ]) == ["nobody", "Linh 11:30"]
}

test "an appointment in her last minute still goes ahead of a walk-in" {
  (time, waits) = each(("11:00", ", waits 0 min"), ("23:59", ""))
  expect by_new_book([
    "{time} walk-in Ana: Acrylic, waits 0 min",
    "{time} appointment Zoe: Gel, with Linh{waits}",
  ]) == ["nobody", "Linh {time}"]
}

// Returns the service that the first customer ended up with, when it ended, and the two counts.
fn after_changes(visit: Str) -> (Text, Text, List<Int>) {
  salon = play(opening_with([visit])).new
  ticket = (salon.seating(0) else panic("she's seated")).ticket
  (ticket.service.name, clock(ticket.end), [salon.halves(0), salon.halves(1)])
}

test "a change in the chair moves the count by the difference" {
  expect after_changes("09:00 walk-in Ana: Polish, changes to Gel after 10 min")
    == ("Gel", "09:45", [2, 0])
  expect after_changes("09:00 walk-in Ana: Gel, changes to Acrylic after 10 min")
    == ("Acrylic", "10:15", [2, 0])
  expect after_changes("09:00 walk-in Ana: Gel, changes to Polish after 20 min")
    == ("Polish", "09:20", [1, 0])
  expect after_changes(
    "23:59 walk-in Ana: Polish, changes to Gel after 5 min, changes to Acrylic after 40 min"
  ) == ("Acrylic", "25:14", [2, 0])
}

test "the latest change that a day can have is still made" {
  day = day_of([
    "service Marathon: 1440 min, $900, full turn",
    "technician Kim: Marathon, Polish",
    "23:59 in Kim",
    "23:59 walk-in Ana: Marathon, changes to Polish after 1439 min",
  ])
  ticket = (play(day).new.seating(0) else panic("she's seated")).ticket
  expect ticket.service.name == "Polish" and clock(ticket.end) == "47:58"
}

test "a change that the technician can't do is refused" {
  expect after_changes("09:00 walk-in Ana: Polish, asks for Mai, changes to Acrylic after 5 min")
    == ("Polish", "09:15", [0, 1])
}

test "a change that overruns makes an appointment wait, though it still goes first" {
  expect by_new_book([
    "10:40 walk-in Ana: Polish, changes to Gel after 5 min",
    "10:45 walk-in Bea: Acrylic",
    "11:00 appointment Zoe: Gel, with Linh",
  ]) == ["Linh 10:40", "Linh 12:10", "Linh 11:25"]
}

fn by_old_book(events: [Str]) -> List<Text> {
  day = opening_with(events)
  seatings(day, play(day).old)
}

test "the old book counts half turns only in pairs" {
  expect by_old_book([
    "09:00 walk-in Ana: Polish",
    "10:00 walk-in Bea: Polish",
    "11:00 walk-in Cy: Polish",
  ]) == ["Linh 09:00", "Linh 10:00", "Mai 11:00"]
}

test "in the old book, being passed over for a skill or a break costs a turn" {
  expect by_old_book([
    "09:00 walk-in Ana: Gel",
    "10:00 walk-in Bea: Acrylic",
    "12:00 walk-in Cy: Gel",
    "13:00 walk-in Di: Gel",
  ]) == ["Linh 09:00", "Linh 10:00", "Mai 12:00", "Linh 13:00"]
  expect by_old_book([
    "09:00 break Linh",
    "09:00 walk-in Ana: Polish",
    "09:30 back Linh",
    "09:30 walk-in Bea: Gel",
  ]) == ["Mai 09:00", "Mai 09:30"]
}

test "the old book doesn't count requests, appointments or changes" {
  first = each(
    "walk-in Ana: Gel, asks for Linh",
    "appointment Ana: Gel, with Linh",
    "walk-in Ana: Polish, changes to Gel after 5 min",
  )
  expect by_old_book(["09:00 {first}", "10:00 walk-in Bea: Gel"]) == ["Linh 09:00", "Linh 10:00"]
}

test "the old book doesn't look ahead to appointments" {
  expect by_old_book(["10:50 walk-in Ana: Gel", "11:00 appointment Zoe: Gel, with Linh"])
    == ["Linh 10:50", "Linh 11:35"]
}

test "an impossible pick from the old book is refused" {
  (pick, events) = each(
    ("Zoe", "09:00 walk-in Ana: Gel"),
    ("Mai", "09:00 walk-in Ana: Acrylic"),
    ("Mai", "09:00 walk-in Ana: Gel, asks for Linh"),
    ("Mai", "09:00 break Mai\n09:00 walk-in Ana: Gel"),
    ("Linh", "09:00 walk-in Ana: Gel\n09:01 walk-in Bea: Gel"),
  )
  visits = opening_with([events]).visits
  for _ in visits { OldBook.assign.answer_next(pick) }
  refusal = "it gave {visits[visits.size - 1].customer} to '{pick}', who can't take her"
  expect by_old_book([events]) fails WrongAnswer { message } and message == refusal
}

test "the old book can't leave a customer waiting while someone could take her" {
  OldBook.assign.answer_next(none)
  expect by_old_book(["09:00 walk-in Ana: Gel"]) fails WrongAnswer { .. }
}

test "the old book has to have a row for each technician" {
  OldBook.tallies.answer_next([])
  expect by_old_book(["09:00 walk-in Ana: Gel"]) fails WrongAnswer {
    message: "it has the wrong rows",
  }
}
