// The old book's rules, and the checks on what Python answers.
import ./helpers { opening_with, seatings }
import ./replay { play }

fn by_old_book(events: [Str]) -> List<Text> {
  day = opening_with(events)
  seatings(day, play(day).old)
}

test "the old book counts half turns only in pairs" {
  expect by_old_book([
    "09:00 walk-in Ana: Polish",
    "10:00 walk-in Bea: Polish",
    "11:00 walk-in Cy: Polish",
  ]) == ["Linh 09:00", "Linh 10:00", "Mai 11:00"]
}

test "in the old book, being passed over for a skill or a break costs a turn" {
  expect by_old_book([
    "09:00 walk-in Ana: Gel",
    "10:00 walk-in Bea: Acrylic",
    "12:00 walk-in Cy: Gel",
    "13:00 walk-in Di: Gel",
  ]) == ["Linh 09:00", "Linh 10:00", "Mai 12:00", "Linh 13:00"]
  expect by_old_book([
    "09:00 break Linh",
    "09:00 walk-in Ana: Polish",
    "09:30 back Linh",
    "09:30 walk-in Bea: Gel",
  ]) == ["Mai 09:00", "Mai 09:30"]
}

test "the old book doesn't count requests, appointments or changes" {
  first = each(
    "walk-in Ana: Gel, asks for Linh",
    "appointment Ana: Gel, with Linh",
    "walk-in Ana: Polish, changes to Gel after 5 min",
  )
  expect by_old_book(["09:00 {first}", "10:00 walk-in Bea: Gel"]) == ["Linh 09:00", "Linh 10:00"]
}

test "the old book doesn't look ahead to appointments" {
  expect by_old_book(["10:50 walk-in Ana: Gel", "11:00 appointment Zoe: Gel, with Linh"])
    == ["Linh 10:50", "Linh 11:35"]
}

test "an impossible pick from the old book is refused" {
  (pick, events) = each(
    ("Zoe", "09:00 walk-in Ana: Gel"),
    ("Mai", "09:00 walk-in Ana: Acrylic"),
    ("Mai", "09:00 walk-in Ana: Gel, asks for Linh"),
    ("Mai", "09:00 break Mai\n09:00 walk-in Ana: Gel"),
    ("Linh", "09:00 walk-in Ana: Gel\n09:01 walk-in Bea: Gel"),
  )
  visits = opening_with([events]).visits
  for _ in visits { OldBook.assign.answer_next(pick) }
  refusal = "it gave {visits[visits.size - 1].customer} to '{pick}', who can't take her"
  expect by_old_book([events]) fails WrongAnswer { message } and message == refusal
}

test "the old book can't leave a customer waiting while someone could take her" {
  OldBook.assign.answer_next(none)
  expect by_old_book(["09:00 walk-in Ana: Gel"]) fails WrongAnswer { .. }
}

test "the old book has to have a row for each technician" {
  OldBook.tallies.answer_next([])
  expect by_old_book(["09:00 walk-in Ana: Gel"]) fails WrongAnswer {
    message: "it has the wrong rows",
  }
}
