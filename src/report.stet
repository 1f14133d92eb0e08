// The comparison of the two books for a whole day.
import unicode
import ./day { Day }
import ./explain
import ./lost_time { LostTime }
import ./salon { Seating }
import ./takings { Takings, Turn }
import ./wording { dollars, signed_dollars }

pub fn comparison(day: Day, turns: [Turn], lost_time: LostTime? = none) -> Text {
  // No turn that differs is counted as the same, or lacks the cause that its explanation needs.
  proved require every turn in turns { turn.old == turn.new or turn.parting is not none }

  moved = turns.filter(turn => turn.changes_hands())
  retimed = turns.filter(turn => not turn.changes_hands() and turn.parting is not none)
  same = turns.size - moved.size - retimed.size

  var text = "{turns.size.with_noun("customer", "customers")}: "
    + "{same.with_commas()} the same in both books, "
    + "{moved.size.with_commas()} in different hands, "
    + "{retimed.size.with_commas()} only at a different time.\n"
  text.add("\nTAKINGS\n\n{takings_table(day, turns)}")
  text.add("\nWAITING\n\n{waiting_table(day, turns)}")
  if lost_time is some(lost) { text.add("\nTIME OFF\n\n{time_off_table(lost)}") }
  text.add(explanations(day, "IN DIFFERENT HANDS", moved))
  text.add(explanations(day, "SAME TECHNICIAN, DIFFERENT TIME", retimed))
  text
}

fn explanations(day: Day, heading: Str, turns: [Turn]) -> Text {
  if turns.is_empty() { return "" }

  var text = "\n{heading}\n"
  for turn in turns {
    parting = turn.parting else panic("the books parted on every turn that differs")
    text.add("\n{explain.turn(day, turn, parting)}")
  }

  text
}

fn takings_table(day: Day, turns: [Turn]) -> Text {
  var rows: List<List<Text>> = [["", "Old book", "New book", "Change"]]
  var total = Takings { old: 0, new: 0 }
  for id, technician in day.technicians {
    hers = takings.of_technician(turns, id)
    rows.push(takings_row(technician.name, hers))
    total.old += hers.old
    total.new += hers.new
  }

  rows.push(takings_row("The salon", total))
  unicode.format_table(rows, [:left, :right, :right, :right])
}

fn takings_row(name: Str, amounts: Takings) -> List<Text> {
  [name, dollars(amounts.old), dollars(amounts.new), signed_dollars(amounts.new - amounts.old)]
}

fn waiting_table(day: Day, turns: [Turn]) -> Text {
  old_book = waits(day, turns.map(turn => turn.old))
  new_book = waits(day, turns.map(turn => turn.new))
  unicode.format_table(
    [
      ["", "Old book", "New book"],
      ["Customers not served", "{old_book.unserved}", "{new_book.unserved}"],
      ["Appointments started late", "{old_book.late}", "{new_book.late}"],
    ],
    [:left, :right, :right],
  )
}

data Waits { unserved: Int, late: Int }

// `seatings` has one item for each visit.
fn waits(day: Day, seatings: [Seating?]) -> Waits {
  Waits {
    unserved: seatings.count(seating => seating is none),
    late: seatings.count(seating => seating is some(seated) and is_late(day, seated)),
  }
}

fn is_late(day: Day, seating: Seating) -> Bool {
  visit = day.visits[seating.ticket.visit]
  visit.kind is :appointment(_) and seating.ticket.start > visit.arrives
}

fn time_off_table(lost: LostTime) -> Text {
  unicode.format_table(
    [
      ["", "Old book", "New book"],
      ["Break minutes lost", "{lost.old.break_minutes}", "{lost.new.break_minutes}"],
      ["Minutes kept late", "{lost.old.late_minutes}", "{lost.new.late_minutes}"],
    ],
    [:left, :right, :right],
  )
}
