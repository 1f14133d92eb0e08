import ./helpers { opening_with }
import ./old_book { OldBook }
import ./replay
import ./salon { Appointment }

const linh = 0
const mai = 1

fn cause_for(visit_id: Size, events: [Str]) -> Cause? {
  replay.play(opening_with(events)).partings.get(visit_id)?.cause
}

// Returns what decided the last customer's turn.
fn deciders(events: [Str]) -> List<Source> {
  last = opening_with(events).visits.size - 1
  some(:counts(old_pick, new_pick)) = cause_for(last, events) else return []
  deciding_sources(old_pick, new_pick)
}

test "a turn on which the books agree has no cause" {
  expect cause_for(0, ["09:00 walk-in Ana: Gel"]) is none
}

test "each replaced rule is named when it alone decides a turn" {
  next = "10:00 walk-in Bea: Gel"
  expect deciders(["09:00 walk-in Ana: Polish", next]) == [:half_turns]
  expect deciders(["09:00 walk-in Ana: Gel, asks for Linh", next]) == [:requests]
  expect deciders(["09:00 appointment Ana: Gel, with Linh", next]) == [:appointments]
  expect deciders([
    "09:00 break Linh",
    "09:00 walk-in Ana: Gel",
    "09:30 back Linh",
    next,
    "11:00 walk-in Cy: Gel",
  ]) == [:breaks]
  expect deciders([
    "09:00 walk-in Ana: Gel",
    "10:00 walk-in Bea: Acrylic",
    "12:00 walk-in Cy: Gel",
    "13:00 walk-in Di: Gel",
  ]) == [:skills]
  expect deciders([
    "09:00 walk-in Ana: Gel",
    "09:00 walk-in Bea: Gel, changes to Polish after 5 min",
    "10:00 walk-in Cy: Gel",
  ]) == [:changes]
}

test "the gaps lead from each old count to the new one" {
  events = ["09:00 walk-in Ana: Polish", "10:00 walk-in Bea: Gel", "11:00 walk-in Cy: Gel"]
  expect cause_for(2, events) == :counts(
    Counts { technician: mai, old: 0, new: 2, gaps: [Gap { source: :earlier_turns, halves: 2 }] },
    Counts {
      technician: linh,
      old: 2,
      new: 1,
      gaps: [Gap { source: :half_turns, halves: 1 }, Gap { source: :earlier_turns, halves: -2 }],
    },
  )
}

test "an upcoming appointment is a cause, and so are the turns that it displaces" {
  events = [
    "10:50 walk-in Ana: Gel",
    "10:55 walk-in Bea: Gel",
    "11:00 appointment Zoe: Gel, with Linh",
  ]
  expect cause_for(0, events)
    == :blocked_in_new(linh, :would_be_late(Appointment { visit: 2, time: 11 * 60 }))
  expect cause_for(1, events) is some(:blocked_in_new(technician, :busy(ticket)))
    and technician == mai
    and ticket.visit == 0
  expect cause_for(2, events) is some(:busy_in_old(late))
    and late.technician == linh
    and late.ticket.visit == 0
}

test "no cause is made up for an old book that breaks its own rules" {
  OldBook.assign.answer_next("Mai")
  expect cause_for(0, ["09:00 walk-in Ana: Gel"]) fails WrongAnswer {
    message: "it didn't give Ana to the fewest turns",
  }
}

test "nor for one that passes over fewer turns, though a replaced rule would explain its pick" {
  // Linh has 1 in the old book and 1½ in the new, and Mai has none in either.
  for _ in 0..3 { OldBook.assign.answer_next("Linh") }
  blank = Tally { turns: 0, has_odd_half: false, missed_on_break: 0, missed_unqualified: 0 }
  for _ in 0..3 {
    OldBook.tallies.answer_next([Tally { ..blank, turns: 1 }, blank])
  }

  expect cause_for(2, [
    "09:00 walk-in Ana: Gel",
    "10:00 walk-in Bea: Polish, asks for Linh",
    "11:00 walk-in Cy: Gel",
  ]) fails WrongAnswer { message: "it didn't give Cy to the fewest turns" }
}

test "no cause is made up from counts that don't add up" {
  blank = Tally { turns: 0, has_odd_half: false, missed_on_break: 0, missed_unqualified: 0 }
  for _ in 0..2 { OldBook.tallies.answer_next([blank, blank]) }
  expect cause_for(1, ["09:00 walk-in Ana: Polish", "10:00 walk-in Bea: Gel"]) fails WrongAnswer {
    message: "its count for Linh doesn't add up",
  }
}

test "no cause is made up for an old book that gives a tie to whoever clocked in later" {
  // Neither has a turn in the old book, and Mai's request only counts in the new.
  for _ in 0..2 { OldBook.assign.answer_next("Mai") }
  expect cause_for(1, [
    "09:00 walk-in Ana: Gel, asks for Mai",
    "10:00 walk-in Bea: Gel",
  ]) fails WrongAnswer { message: "it didn't give Bea to the fewest turns" }
}
