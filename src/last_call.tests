// Who gets a customer with `--last-call`.
import ./helpers { by_new_book, last_calls, lunch, mais_lunch, opening_with, protect }
import ./replay
import ./report
import ./takings

test "a last call comes in her last minute, and can't move a break that has begun" {
  (waits, seated) = each(
    (0, "Linh 11:25"),
    (20, "Linh 11:45"),
    (34, "Linh 11:59"),
    (35, "nobody"),
    (65, "Linh 12:30"),
  )
  expect by_new_book([lunch, "11:25 walk-in Ana: Acrylic, waits {waits} min"], last_calls())
    == [seated]
}

test "there's no last call without the option" {
  expect by_new_book([lunch, "11:25 walk-in Ana: Acrylic, waits 20 min"], protect(0)) == ["nobody"]
}

test "a last call comes at her place in line" {
  leaving = "11:45 walk-in Ana: Acrylic, waits 0 min"
  fits = "11:45 walk-in Bea: Polish, asks for Linh, waits 5 min"
  expect by_new_book([lunch, leaving, fits], last_calls()) == ["Linh 11:45", "nobody"]
  expect by_new_book([lunch, fits, leaving], last_calls()) == ["Linh 11:45", "nobody"]
}

test "a last call goes to the fewest turns, and a tie to whoever clocked in first" {
  leaving = "11:45 walk-in Bea: Gel, waits 0 min"
  expect by_new_book([lunch, mais_lunch, leaving, leaving, leaving], last_calls())
    == ["Linh 11:45", "Mai 11:45", "nobody"]
  expect by_new_book([lunch, mais_lunch, "09:00 walk-in Ana: Polish", leaving], last_calls())
    == ["Linh 09:00", "Mai 11:45"]
}

test "someone who needs no last call keeps the customer, though she has more turns" {
  events = [lunch, "11:00 appointment Zoe: Gel, with Mai", "11:25 walk-in Ana: Gel, waits 20 min"]
  expect by_new_book(events, last_calls()) == ["Mai 11:00", "Mai 11:45"]
}

test "a request's last call is with the technician that she asked for" {
  expect by_new_book(
    [lunch, mais_lunch, "11:45 walk-in Ana: Gel, asks for Mai, waits 0 min"],
    last_calls(),
  ) == ["Mai 11:45"]
}

test "a last call never gives a request or an appointment to someone else" {
  visit = each("walk-in Ana: Gel, asks for Mai", "appointment Ana: Gel, with Mai")
  events = [each("", lunch), "11:30 appointment Zoe: Gel, with Mai", "11:40 {visit}, waits 5 min"]
  expect by_new_book(events, last_calls()) == ["Mai 11:30", "nobody"]
}

test "the mark alone doesn't make a turn differ" {
  day = opening_with([lunch, "11:45 walk-in Ana: Acrylic, waits 0 min"])
  turns = takings.turns(day, replay.play(day, last_calls()))
  expect turns[0].is_last_call

  text = report.comparison(day, turns)
  expect text.starts_with("1 customer: 1 the same in both books") and not text.contains("Ana")
}
