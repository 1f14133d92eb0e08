// Every customer's turn in both books, the counts at the end of the day, and any protected breaks.
import unicode
import ./day { Day, clock }
import ./replay { Replay }
import ./salon { Salon, Seating }
import ./takings
import ./wording { customer, span, turn_count }

pub fn both_books(day: Day, replay: Replay) -> Text {
  var customers: List<List<Text>> = [["Customer", "Came", "For", "Old book", "New book"]]
  for turn in takings.turns(day, replay) {
    visit = day.visits[turn.visit]
    customers.push([
      customer(day, turn.visit),
      clock(visit.arrives),
      visit.service.name,
      cell(day, turn.old),
      cell(day, turn.new),
    ])
  }

  var counts: List<List<Text>> = [["Turns", "Old book", "New book"]]
  for id, technician in day.technicians {
    counts.push([
      technician.name,
      "{replay.old_tallies[id].turns}",
      turn_count(replay.new.halves(id)),
    ])
  }

  var text = "{unicode.format_table(customers, [])}\n{unicode.format_table(counts, [])}"
  if replay.new.protection is not none { text.add("\n{breaks_table(day, replay.new)}") }
  text
}

fn breaks_table(day: Day, new_salon: Salon) -> Text {
  var rows: List<List<Text>> = [["Breaks", "Old book", "New book"]]
  breaks = new_salon.stations.flat_map(station => station.time_off.breaks)
  for moved in breaks.sorted_by(rest => rest.punch) {
    punched = moved.as_punched()
    rows.push([
      day.name_of(day.punches[moved.punch].technician),
      span(punched.start, punched.end()),
      span(moved.start, moved.end()),
    ])
  }

  unicode.format_table(rows, [])
}

fn cell(day: Day, seating: Seating?) -> Text {
  seated = seating else return "not served"
  "{span(seated.ticket.start, seated.ticket.end)} {day.name_of(seated.technician)}"
}
