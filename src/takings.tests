import ./helpers { opening_with }
import ./replay

fn turns_of(events: [Str]) -> List<Turn> {
  day = opening_with(events)
  turns(day, replay.play(day))
}

test "a turn that changes hands moves its price from Linh to Mai" {
  both = turns_of(["09:00 walk-in Ana: Polish", "10:00 walk-in Bea: Gel"])
  expect both.map(turn => turn.changes_hands()) == [false, true]
  expect both[1].effect(0) == -40 and both[1].effect(1) == 40
  expect of_technician(both, 0) == Takings { old: 52, new: 12 }
  expect of_technician(both, 1) == Takings { old: 0, new: 40 }
}

test "a change that only one of the technicians can do changes the price too" {
  turn = turns_of([
    "09:00 walk-in Ana: Polish",
    "10:00 walk-in Bea: Gel, changes to Acrylic after 5 min",
  ])[1]
  expect turn.effect(0) == -60 and turn.effect(1) == 40
}

test "a customer who leaves pays nothing, and one who only waits pays the same" {
  both =
    turns_of(["10:50 walk-in Ana: Acrylic, waits 10 min", "11:00 appointment Zoe: Gel, with Linh"])
  expect both[0].changes_hands() and both[0].effect(0) == -60 and both[0].effect(1) == 0
  expect not both[1].changes_hands() and both[1].parting is not none
}
