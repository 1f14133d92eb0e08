// Works out why the books treat a customer differently, at the moment that they first do.
import ./counts { Counts }
import ./day { Day, Minute, Visit }
import ./old_book { WrongAnswer }
import ./old_turns { OldPick }
import ./rules
import ./salon { Obstacle, Offer, Salon, Seating }

pub type Cause =
  | blocked_in_new(technician: Size, Obstacle)  // The new book couldn't use the old book's pick.
  | busy_in_old(Seating)                        // The new book's pick had another customer.
  | counts(old_pick: Counts, new_pick: Counts)  // Both picks could have taken her in both books.

pub data Parting { time: Minute, cause: Cause }

spec fn is_in_chair(salon: Salon, held: Seating, now: Int) -> Bool {
  salon.seating(held.ticket.visit) == held and now < held.ticket.end
}

// Returns none if the books agree. The customer has to be waiting in both salons, and `offer` is
// the last that the new book made.
pub fn find(
  day: Day,
  visit: Visit,
  old_salon: Salon,
  old_pick: OldPick?,
  new_salon: Salon,
  new_pick: Size?,
  offer: Offer,
  now: Minute,
) -> Cause? {
  claim if succeeds { (result is none) == (old_pick?.technician == new_pick) }

  // The cause is about the right technician in the right book, and what it says of her is so.
  spec end = now + visit.service.minutes
  claim if succeeds and result is some(cause) {
    match cause {
      :blocked_in_new(technician, obstacle) => old_pick?.technician == technician
        and obstacle.is_true(new_salon.stations[technician], now, end, offer)
      :busy_in_old(held) => new_pick == held.technician and is_in_chair(old_salon, held, now)
      :counts(old_choice, new_choice) => old_pick is some(pick)
        and old_choice.technician == pick.technician
        and new_choice.technician == new_pick
        and old_choice.is_true(day, pick.tallies, old_salon, new_salon)
        and new_choice.is_true(day, pick.tallies, old_salon, new_salon)
    }
  }

  // Where an explanation says that the old book's pick won a tie, she did clock in first.
  claim if succeeds and result is some(:counts(winner, loser)) {
    winner.old < loser.old
      or (winner.old == loser.old
        and rules.clocked_in_first(day, winner.technician, loser.technician))
  }

  if old_pick?.technician == new_pick { return none }

  if old_pick?.technician is some(technician)
      and new_salon.stations[technician].obstacle(visit, now, offer) is some(obstacle) {
    return :blocked_in_new(technician, obstacle)
  }

  technician = new_pick else panic("the new book picks someone when the old book's pick is able")
  if old_salon.stations[technician].row.in_chair(now) is some(ticket) {
    return :busy_in_old(Seating { technician, ticket })
  }

  pick = old_pick else panic("the old book picks someone when the new book's pick is free")
  old_choice = counts.of_technician(day, pick.technician, pick.tallies, old_salon, new_salon)
  new_choice = counts.of_technician(day, technician, pick.tallies, old_salon, new_salon)
  is_out_of_turn = (old_choice.old, day.place_for_ties(pick.technician))
    > (new_choice.old, day.place_for_ties(technician))
  if is_out_of_turn or counts.deciding_sources(old_choice, new_choice).is_empty() {
    fail WrongAnswer { message: "it didn't give {visit.customer} to the fewest turns" }
  }

  :counts(old_choice, new_choice)
}
