// How amounts, counts, times and customers are written.
import ./day { Day, Usd, clock }

pub fn dollars(amount: Usd) -> Text {
  "{if amount < 0 { "-" } else { "" }}${amount.abs().text().with_commas()}"
}

pub fn signed_dollars(amount: Usd) -> Text {
  "{if amount > 0 { "+" } else { "" }}{dollars(amount)}"
}

pub fn turn_count(halves: Size) -> Text {
  if halves == 1 { return "½" }
  "{halves / 2}{if halves % 2 == 1 { "½" } else { "" }}"
}

pub fn signed_turn_count(halves: Int) -> Text {
  "{if halves < 0 { "-" } else { "+" }}{turn_count(halves.abs())}"
}

pub fn span(start: Int, end: Int) -> Text { "{clock(start)}-{clock(end)}" }

// Two customers may have the same name, so each is numbered in order of arrival.
pub fn customer(day: Day, visit_id: Size) -> Text {
  "#{visit_id + 1} {day.visits[visit_id].customer}"
}

expect [dollars(1234.5), signed_dollars(-0.5), signed_dollars(0), signed_dollars(7)]
  == ["$1,234.50", "-$0.50", "$0.00", "+$7.00"]

expect [turn_count(0), turn_count(1), turn_count(4), signed_turn_count(-5)]
  == ["0", "½", "2", "-2½"]
