// Splits the difference between a technician's two counts into the rules that made it.
import ./day { Day, Visit }
import ./old_book { Tally, WrongAnswer }
import ./row { Row, Ticket }
import ./salon { Salon }

// Each of the ways that a technician's two counts can come apart.
pub type Source =
  | half_turns
  | requests
  | appointments
  | passed_over_on_break
  | passed_over_for_skill
  | changes
  | earlier_differences

// How many more halves the new book counts than the old, from one source.
pub data Gap { source: Source, halves: Int }

// A technician's count in each book, in halves. The gaps lead from the old one to the new one.
pub data Counts { technician: Size, old: Int, new: Int, gaps: List<Gap> }

// Whether these are her counts in the two books, and the gaps lead from one to the other by things
// that really happened to her.
pub spec fn Counts.is_true(
  self,
  day: Day,
  tallies: [Tally],
  old_salon: Salon,
  new_salon: Salon,
) -> Bool {
  tally = tallies.get(@technician) else return false
  in_old = old_salon.stations.get(@technician) else return false
  in_new = new_salon.stations.get(@technician) else return false
  @old == 2 * tally.turns
    and @new == in_new.row.halves
    and @old + @gaps.sum(gap => gap.halves) == @new
    and every gap in @gaps {
      played_a_part(gap.source, day, tally, in_old.row, in_new.row)
    }
}

// Whether a book applied this rule to her, or for `earlier_differences`, whether she had other
// customers.
spec fn played_a_part(source: Source, day: Day, tally: Tally, old_row: Row, new_row: Row) -> Bool {
  match source {
    :half_turns => tally.has_odd_half
    :passed_over_on_break => tally.missed_on_break > 0
    :passed_over_for_skill => tally.missed_unqualified > 0
    :requests => any ticket in new_row.tickets {
      day.visits.get(ticket.visit)?.kind is some(:request(_))
    }
    :appointments => any ticket in new_row.tickets {
      day.visits.get(ticket.visit)?.kind is some(:appointment(_))
    }
    :changes => any ticket in new_row.tickets {
      day.visits.get(ticket.visit) is some(visit)
        and visit.kind is :ordinary
        and visit.service.worth != ticket.service.worth
    }
    :earlier_differences =>
      old_row.tickets.map(each => each.visit) != new_row.tickets.map(each => each.visit)
  }
}

// Returns the sources that moved the old book's pick back in line, compared with the new book's.
pub fn deciding_sources(old_pick: Counts, new_pick: Counts) -> List<Source> {
  Source.all.filter(source => old_pick.gap(source) > new_pick.gap(source))
}

fn Counts.gap(self, source: Source) -> Int {
  @gaps.sum(gap => if gap.source == source { gap.halves } else { 0 })
}

pub fn of_technician(
  day: Day,
  technician: Size,
  tallies: [Tally],
  old_salon: Salon,
  new_salon: Salon,
) -> Counts {
  claim if succeeds {
    result.technician == technician and result.is_true(day, tallies, old_salon, new_salon)
  }

  tally = tallies[technician]
  old_row = old_salon.stations[technician].row
  new_row = new_salon.stations[technician].row
  gaps = Source.all
    .map(source => Gap { source, halves: gap_from(source, day, tally, old_row, new_row) })
    .filter(gap => gap.halves != 0)
  if 2 * tally.turns + gaps.sum(gap => gap.halves) != new_row.halves {
    fail WrongAnswer { message: "its count for {day.name_of(technician)} doesn't add up" }
  }

  Counts { technician, old: 2 * tally.turns, new: new_row.halves, gaps }
}

// A rule's gap is what one book counted for her and the other never would. Both count ordinary
// walk-ins, so a gap there comes from her having had different ones.
fn gap_from(source: Source, day: Day, tally: Tally, old_row: Row, new_row: Row) -> Int {
  claim result == 0 or played_a_part(source, day, tally, old_row, new_row)

  match source {
    :half_turns => if tally.has_odd_half { 1 } else { 0 }
    :passed_over_on_break => -2 * tally.missed_on_break
    :passed_over_for_skill => -2 * tally.missed_unqualified
    :requests | :appointments | :changes => new_row.tickets.sum(ticket => {
      unwritten = unwritten_work(day.visits[ticket.visit], ticket)
      if unwritten.source == source { unwritten.halves } else { 0 }
    })
    :earlier_differences => walk_in_halves(day, new_row) - walk_in_halves(day, old_row)
  }
}

// The worth of her ordinary walk-ins, by the services that they came for.
fn walk_in_halves(day: Day, row: Row) -> Int {
  row.tickets.sum(ticket => {
    visit = day.visits[ticket.visit]
    if visit.kind is :ordinary { visit.service.worth.halves } else { 0 }
  })
}

// The part of a ticket that the old book wouldn't write down.
fn unwritten_work(visit: Visit, ticket: Ticket) -> Gap {
  halves = ticket.service.worth.halves
  match visit.kind {
    :ordinary => Gap { source: :changes, halves: halves - visit.service.worth.halves }
    :request(_) => Gap { source: :requests, halves }
    :appointment(_) => Gap { source: :appointments, halves }
  }
}
