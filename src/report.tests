import ./helpers { opening_with }
import ./replay

// Returns the two books' figures from one row of the report's tables.
fn figures(label: Str, events: [Str]) -> List<Text> {
  day = opening_with(events)
  text = comparison(day, takings.turns(day, replay.play(day)))
  row = text.lines().first_where(line => line.starts_with(label)) else panic("it has that row")
  row.trim_prefix(label).words().map(word => "{word}")
}

test "an appointment is late from its first minute" {
  (arrives, late_in_old) = each(("10:15", "0"), ("10:16", "1"), ("10:59", "1"))
  events = ["{arrives} walk-in Ana: Gel", "11:00 appointment Zoe: Gel, with Linh"]
  expect figures("Appointments started late", events) == [late_in_old, "0"]
}

test "a walk-in who waits isn't a late appointment, and nor is an appointment who leaves" {
  events = [
    "09:00 walk-in Ana: Gel",
    "09:10 walk-in Bea: Gel, asks for Linh",
    "10:50 walk-in Cy: Acrylic",
    "11:00 appointment Zoe: Gel, with Linh, waits 10 min",
  ]
  expect figures("Appointments started late", events) == ["0", "0"]
  expect figures("Customers not served", events) == ["1", "0"]
}
