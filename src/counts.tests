import ./helpers { opening_with }
import ./replay

const linh = 0
const mai = 1

// Returns the counts of the old book's pick and the new book's, if they decided the last turn.
fn last_counts(events: [Str]) -> (Counts, Counts)? {
  day = opening_with(events)
  parting = try replay.play(day).partings.get(day.visits.size - 1)
  if parting.cause is :counts(old_pick, new_pick) { (old_pick, new_pick) } else { none }
}

fn deciders(events: [Str]) -> List<Source> {
  (old_pick, new_pick) = last_counts(events) else return []
  deciding_sources(old_pick, new_pick)
}

test "each replaced rule is named when it alone decides a turn" {
  next = "10:00 walk-in Bea: Gel"
  expect deciders(["09:00 walk-in Ana: Polish", next]) == [:half_turns]
  expect deciders(["09:00 walk-in Ana: Gel, asks for Linh", next]) == [:requests]
  expect deciders(["09:00 appointment Ana: Gel, with Linh", next]) == [:appointments]
  expect deciders([
    "09:00 break Linh",
    "09:00 walk-in Ana: Gel",
    "09:30 back Linh",
    next,
    "11:00 walk-in Cy: Gel",
  ]) == [:breaks]
  expect deciders([
    "09:00 walk-in Ana: Gel",
    "10:00 walk-in Bea: Acrylic",
    "12:00 walk-in Cy: Gel",
    "13:00 walk-in Di: Gel",
  ]) == [:skills]
  expect deciders([
    "09:00 walk-in Ana: Gel",
    "09:00 walk-in Bea: Gel, changes to Polish after 5 min",
    "10:00 walk-in Cy: Gel",
  ]) == [:changes]
}

test "the gaps lead from each old count to the new one" {
  events = ["09:00 walk-in Ana: Polish", "10:00 walk-in Bea: Gel", "11:00 walk-in Cy: Gel"]
  expect last_counts(events)
    == (
      Counts { technician: mai, old: 0, new: 2, gaps: [Gap { source: :earlier_turns, halves: 2 }] },
      Counts {
        technician: linh,
        old: 2,
        new: 1,
        gaps: [Gap { source: :half_turns, halves: 1 }, Gap { source: :earlier_turns, halves: -2 }],
      },
    )
}
