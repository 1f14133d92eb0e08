// Sets each customer's turn in the two books side by side, and works out who earned what.
import ./causes { Parting }
import ./day { Day, Usd }
import ./replay { Replay }
import ./salon { Seating }

// A seating is none if the customer left without being served.
pub data Turn { visit: Size, old: Seating?, new: Seating?, parting: Parting? }

pub fn turns(day: Day, replay: Replay) -> List<Turn> {
  List.filled_by(day.visits.size, visit => Turn {
    visit,
    old: replay.old.seating(visit),
    new: replay.new.seating(visit),
    parting: replay.partings.get(visit),
  })
}

// A technician takes the whole price of the service that her customer ends up with.
pub fn earned(seating: Seating?, technician: Size) -> Usd {
  if seating is some(seated) and seated.technician == technician {
    seated.ticket.service.price
  } else {
    0
  }
}

// How much more a technician earns from this customer under the new book.
pub fn Turn.effect(self, technician: Size) -> Usd {
  earned(@new, technician) - earned(@old, technician)
}

pub fn Turn.changes_hands(self) -> Bool {
  claim if @old?.technician != @new?.technician { result }
  claim every technician: Size {
    if not result { earned(@old, technician) == earned(@new, technician) }
  }

  @old?.technician != @new?.technician or @old?.ticket.service.price != @new?.ticket.service.price
}

pub data Takings { old: Usd, new: Usd }

pub fn of_technician(all_turns: [Turn], technician: Size) -> Takings {
  // The turns that change hands account for every cent of the change in her takings.
  claim result.new - result.old == all_turns
    .filter(turn => turn.changes_hands())
    .sum(turn => earned(turn.new, technician) - earned(turn.old, technician))

  Takings {
    old: all_turns.sum(turn => earned(turn.old, technician)),
    new: all_turns.sum(turn => earned(turn.new, technician)),
  }
}
