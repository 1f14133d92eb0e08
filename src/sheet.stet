// Every customer's turn in both books, and the counts at the end of the day.
import unicode
import ./day { Day, clock }
import ./replay { Replay }
import ./salon { Seating }
import ./takings
import ./wording { customer, turn_count }

pub fn both_books(day: Day, replay: Replay) -> Text {
  var customers: List<List<Text>> = [["Customer", "Came", "For", "Old book", "New book"]]
  for turn in takings.turns(day, replay) {
    visit = day.visits[turn.visit]
    customers.push([
      customer(day, turn.visit),
      clock(visit.arrives),
      visit.service.name,
      cell(day, turn.old),
      cell(day, turn.new),
    ])
  }

  var counts: List<List<Text>> = [["Turns", "Old book", "New book"]]
  for id, technician in day.technicians {
    counts.push([
      technician.name,
      "{replay.old_tallies[id].turns}",
      turn_count(replay.new.halves(id)),
    ])
  }

  "{unicode.format_table(customers, [])}\n{unicode.format_table(counts, [])}"
}

fn cell(day: Day, seating: Seating?) -> Text {
  seated = seating else return "not served"
  "{clock(seated.ticket.start)}-{clock(seated.ticket.end)} {day.name_of(seated.technician)}"
}
