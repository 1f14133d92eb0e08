import ./helpers { opening_with }
import ./old_book { OldBook, Tally }
import ./replay
import ./salon { Appointment }

const linh = 0
const mai = 1

fn cause_for(visit_id: Size, events: [Str]) -> Cause? {
  replay.play(opening_with(events)).partings.get(visit_id)?.cause
}

test "a turn on which the books agree has no cause" {
  expect cause_for(0, ["09:00 walk-in Ana: Gel"]) is none
}

test "an upcoming appointment is a cause, and so are the turns that it displaces" {
  events = [
    "10:50 walk-in Ana: Gel",
    "10:55 walk-in Bea: Gel",
    "11:00 appointment Zoe: Gel, with Linh",
  ]
  expect cause_for(0, events)
    == :blocked_in_new(linh, :would_be_late(Appointment { visit: 2, time: 11 * 60 }))
  expect cause_for(1, events) is some(:blocked_in_new(technician, :busy(ticket)))
    and technician == mai
    and ticket.visit == 0
  expect cause_for(2, events) is some(:busy_in_old(late))
    and late.technician == linh
    and late.ticket.visit == 0
}

test "no cause is made up for an old book that breaks its own rules" {
  OldBook.assign.answer_next("Mai")
  expect cause_for(0, ["09:00 walk-in Ana: Gel"]) fails WrongAnswer {
    message: "it didn't give Ana to the fewest turns",
  }
}

test "nor for one that passes over fewer turns, though a replaced rule would explain its pick" {
  // Linh has 1 in the old book and 1½ in the new, and Mai has none in either.
  for _ in 0..3 { OldBook.assign.answer_next("Linh") }
  blank = Tally { turns: 0, has_odd_half: false, missed_on_break: 0, missed_unqualified: 0 }
  for _ in 0..3 {
    OldBook.tallies.answer_next([Tally { ..blank, turns: 1 }, blank])
  }

  expect cause_for(2, [
    "09:00 walk-in Ana: Gel",
    "10:00 walk-in Bea: Polish, asks for Linh",
    "11:00 walk-in Cy: Gel",
  ]) fails WrongAnswer { message: "it didn't give Cy to the fewest turns" }
}

test "no cause is made up from counts that don't add up" {
  blank = Tally { turns: 0, has_odd_half: false, missed_on_break: 0, missed_unqualified: 0 }
  for _ in 0..2 { OldBook.tallies.answer_next([blank, blank]) }
  expect cause_for(1, ["09:00 walk-in Ana: Polish", "10:00 walk-in Bea: Gel"]) fails WrongAnswer {
    message: "its count for Linh doesn't add up",
  }
}

test "no cause is made up for an old book that gives a tie to whoever clocked in later" {
  // Neither has a turn in the old book, and Mai's request only counts in the new.
  for _ in 0..2 { OldBook.assign.answer_next("Mai") }
  expect cause_for(1, [
    "09:00 walk-in Ana: Gel, asks for Mai",
    "10:00 walk-in Bea: Gel",
  ]) fails WrongAnswer { message: "it didn't give Bea to the fewest turns" }
}
