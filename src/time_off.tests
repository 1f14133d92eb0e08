import ./helpers { opening_with, seatings }
import ./replay

fn protected(leeway: Minutes, events: [Str]) -> List<Text> {
  day = opening_with(events)
  seatings(day, replay.play(day, leeway).new)
}

test "a walk-in or a request has to end within N minutes of her stop, to the minute" {
  stop = each(
    "12:00 out Linh",
    "12:00 break Linh",
    "12:00 break Linh\n12:00 back Linh",
    "12:00 break Linh\n12:30 back Linh",
    "12:00 break Linh\n12:30 out Linh",
  )
  expect protected(10, [stop, "11:25 walk-in Ana: Gel"]) == ["Linh 11:25"]
  expect protected(9, [stop, "11:25 walk-in Ana: Gel"]) == ["Mai 11:25"]
  expect protected(9, [stop, "11:25 walk-in Ana: Gel, asks for Linh, waits 5 min"]) == ["nobody"]
}

test "a punch in this very minute isn't her stop" {
  expect protected(0, ["12:00 out Linh", "12:00 in Linh", "11:59 walk-in Ana: Acrylic"])
    == ["Linh 12:00"]
}

test "her stop doesn't limit an appointment or a change in the chair" {
  visit = each("appointment Ana: Gel, with Linh", "walk-in Ana: Polish, changes to Gel after 5 min")
  seating = replay.play(opening_with(["12:00 out Linh", "11:45 {visit}"]), 0).new.seating(0)
  expect seating?.technician == 0 and seating?.ticket.end == 12 * 60 + 30
}

test "being passed over for her stop costs no turn" {
  expect protected(0, [
    "09:00 walk-in Ana: Polish",
    "09:00 walk-in Bea: Polish",
    "11:50 walk-in Cy: Polish",
    "12:00 break Linh",
    "12:30 back Linh",
    "12:30 walk-in Di: Gel",
  ]) == ["Linh 09:00", "Mai 09:00", "Mai 11:50", "Linh 12:30"]
}
