// Sets each customer's turn in the two books side by side, and works out who earned what.
import ./causes { Parting }
import ./day { Day, Usd }
import ./replay { Replay }
import ./salon { Seating }

// A seating is none if the customer left without being served.
pub data Turn { visit: Size, old: Seating?, new: Seating?, is_last_call: Bool, parting: Parting? }

pub fn turns(day: Day, replay: Replay) -> List<Turn> {
  // Each customer has one turn, and the books aren't mixed up.
  claim result.size == day.visits.size
  claim every visit, turn in result {
    turn.visit == visit
      and turn.old == replay.old.seating(visit)
      and turn.new == replay.new.seating(visit)
      and turn.is_last_call == replay.last_calls.has(visit)
      and turn.parting == replay.partings.get(visit)
  }

  List.filled_by(day.visits.size, visit => Turn {
    visit,
    old: replay.old.seating(visit),
    new: replay.new.seating(visit),
    is_last_call: replay.last_calls.has(visit),
    parting: replay.partings.get(visit),
  })
}

// What a customer pays, which is the whole price of the service that she ends up with.
pub spec fn paid(seating: Seating?) -> Usd { seating?.ticket.service.price else 0 }

pub fn earned(seating: Seating?, technician: Size) -> Usd {
  // All of it goes to the technician who seated her.
  claim result == if seating?.technician == technician { paid(seating) } else { 0 }

  if seating is some(seated) and seated.technician == technician {
    seated.ticket.service.price
  } else {
    0
  }
}

// How much more a technician earns from this customer under the new book.
pub fn Turn.effect(self, technician: Size) -> Usd {
  claim earned(@old, technician) + result == earned(@new, technician)

  earned(@new, technician) - earned(@old, technician)
}

pub data Effect { technician: Size, amount: Usd }

// The amounts that an explanation gives, with the old book's technician first.
pub fn Turn.effects(self) -> List<Effect> {
  // Nobody's gain or loss is left out, or given twice.
  claim every technician: Size { share(result, technician) == @effect(technician) }

  // Together they're the change in what the customer pays the salon.
  claim result.sum(effect => effect.amount) == paid(@new) - paid(@old)

  if not @changes_hands() { return [] }

  // `changes_hands` allows for one technician at two prices, who mustn't be listed twice.
  var technicians = List<Size>()
  if @old is some(seating) { technicians.push(seating.technician) }
  if @new is some(seating) { technicians.push_unique(seating.technician) }
  technicians.map(technician => Effect { technician, amount: @effect(technician) })
}

// Adds up the amounts that have her name beside them.
spec fn share(effects: [Effect], technician: Size) -> Usd {
  effects.sum(effect => if effect.technician == technician { effect.amount } else { 0 })
}

// In a day that was played, the same technician always means the same price, since a change is
// timed from when the customer sits down. But that's only tested. Comparing the prices too lets the
// claims that every cent is accounted for hold of any two seatings, without resting on it.
pub fn Turn.changes_hands(self) -> Bool {
  claim if @old?.technician != @new?.technician { result }
  claim if @old?.technician == @new?.technician and paid(@old) == paid(@new) { not result }
  claim every technician: Size {
    if not result { earned(@old, technician) == earned(@new, technician) }
  }

  @old?.technician != @new?.technician or @old?.ticket.service.price != @new?.ticket.service.price
}

pub data Takings { old: Usd, new: Usd }

pub fn of_technician(all_turns: [Turn], technician: Size) -> Takings {
  claim result.old == all_turns.sum(turn => earned(turn.old, technician))
  claim result.new == all_turns.sum(turn => earned(turn.new, technician))

  // The turns that change hands account for every cent of the change in her takings.
  claim result.new - result.old == all_turns
    .filter(turn => turn.changes_hands())
    .sum(turn => earned(turn.new, technician) - earned(turn.old, technician))

  // So do the amounts that their explanations give.
  claim result.new - result.old == all_turns.sum(turn => share(turn.effects(), technician))

  Takings {
    old: all_turns.sum(turn => earned(turn.old, technician)),
    new: all_turns.sum(turn => earned(turn.new, technician)),
  }
}
