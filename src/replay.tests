// Who gets a customer in the new book, and when, with no options.
import ./helpers { by_new_book, day_of, seatings }

test "a walk-in goes to the fewest turns, and a tie to whoever clocked in first" {
  expect by_new_book(["09:00 walk-in Ana: Gel", "10:00 walk-in Bea: Gel", "11:00 walk-in Cy: Gel"])
    == ["Linh 09:00", "Mai 10:00", "Linh 11:00"]

  day = day_of(["08:59 in Mai", "09:00 in Linh", "09:00 walk-in Ana: Gel"])
  expect seatings(day, play(day).new) == ["Mai 09:00"]
}

test "the new book counts a half turn at once" {
  expect by_new_book([
    "09:00 walk-in Ana: Polish",
    "10:00 walk-in Bea: Gel",
    "11:00 walk-in Cy: Polish",
  ]) == ["Linh 09:00", "Mai 10:00", "Linh 11:00"]
}

test "in the new book, being passed over for a skill or a break costs nothing" {
  expect by_new_book([
    "09:00 walk-in Ana: Gel",
    "10:00 walk-in Bea: Acrylic",
    "11:20 break Mai",
    "11:20 walk-in Cy: Gel",
    "12:30 back Mai",
    "12:30 walk-in Di: Gel",
  ]) == ["Linh 09:00", "Linh 10:00", "Linh 11:20", "Mai 12:30"]
}

test "customers wait in order, but one who can't be taken holds nobody up" {
  expect by_new_book([
    "09:00 walk-in Ana: Gel",
    "09:01 walk-in Bea: Acrylic",
    "09:02 walk-in Cy: Gel",
    "09:03 walk-in Di: Polish",
  ]) == ["Linh 09:00", "Linh 09:45", "Mai 09:02", "Mai 09:47"]
}

test "a customer can be seated in the last minute of her patience, and no later" {
  expect by_new_book(["09:00 walk-in Ana: Gel", "09:15 walk-in Bea: Acrylic, waits 30 min"])
    == ["Linh 09:00", "Linh 09:45"]
  expect by_new_book(["09:00 walk-in Ana: Gel", "09:15 walk-in Bea: Acrylic, waits 29 min"])
    == ["Linh 09:00", "nobody"]
}

test "a technician who punches out finishes her customer, and takes no more" {
  expect by_new_book(["09:00 walk-in Ana: Gel", "09:10 out Linh", "09:20 walk-in Bea: Acrylic"])
    == ["Linh 09:00", "nobody"]
}

test "the first and last minutes of the day are played" {
  day = day_of(["00:00 in Mai", "00:00 walk-in Ana: Gel", "23:59 walk-in Bea: Gel, waits 1440 min"])
  expect seatings(day, play(day).new) == ["Mai 00:00", "Mai 23:59"]
}

test "a request waits for her technician, and counts as a turn in the new book" {
  expect by_new_book(["09:00 walk-in Ana: Gel", "09:10 walk-in Bea: Gel, asks for Linh"])
    == ["Linh 09:00", "Linh 09:45"]
  expect by_new_book(["09:00 walk-in Ana: Gel, asks for Linh", "10:00 walk-in Bea: Gel"])
    == ["Linh 09:00", "Mai 10:00"]
}

test "a walk-in has to be finished by the next appointment, to the minute" {
  booked = "11:00 appointment Zoe: Gel, with Linh"
  expect by_new_book(["10:15 walk-in Ana: Gel", booked]) == ["Linh 10:15", "Linh 11:00"]
  expect by_new_book(["10:16 walk-in Ana: Gel", booked]) == ["Mai 10:16", "Linh 11:00"]
  expect by_new_book(["10:16 walk-in Ana: Gel, asks for Linh", booked])
    == ["Linh 11:45", "Linh 11:00"]
}

test "appointments that overlap are seated in order" {
  expect by_new_book([
    "11:00 appointment Yan: Gel, with Linh",
    "11:30 appointment Zoe: Gel, with Linh",
  ]) == ["Linh 11:00", "Linh 11:45"]
}

test "an appointment that has left no longer keeps her technician from walk-ins" {
  expect by_new_book([
    "10:50 break Linh",
    "11:00 appointment Zoe: Gel, with Linh, waits 10 min",
    "11:05 walk-in Ana: Acrylic",
    "11:30 back Linh",
  ]) == ["nobody", "Linh 11:30"]
}

test "an appointment in her last minute still goes ahead of a walk-in" {
  (time, waits) = each(("11:00", ", waits 0 min"), ("23:59", ""))
  expect by_new_book([
    "{time} walk-in Ana: Acrylic, waits 0 min",
    "{time} appointment Zoe: Gel, with Linh{waits}",
  ]) == ["nobody", "Linh {time}"]
}
