// A service that's changed in the chair.
import server/scenarios
import ./day { clock }
import ./helpers { by_new_book, day_of, mais_salon, opening_with }
import ./main { expect_printed }
import ./replay { play }

// Returns the service that the first customer ended up with, when it ended, and the two counts.
fn after_changes(visit: Str) -> (Text, Text, List<Int>) {
  salon = play(opening_with([visit])).new
  ticket = (salon.seating(0) else panic("she's seated")).ticket
  (ticket.service.name, clock(ticket.end), [salon.halves(0), salon.halves(1)])
}

test "a change in the chair moves the count by the difference" {
  expect after_changes("09:00 walk-in Ana: Polish, changes to Gel after 10 min")
    == ("Gel", "09:45", [2, 0])
  expect after_changes("09:00 walk-in Ana: Gel, changes to Acrylic after 10 min")
    == ("Acrylic", "10:15", [2, 0])
  expect after_changes("09:00 walk-in Ana: Gel, changes to Polish after 20 min")
    == ("Polish", "09:20", [1, 0])
  expect after_changes(
    "23:59 walk-in Ana: Polish, changes to Gel after 5 min, changes to Acrylic after 40 min"
  ) == ("Acrylic", "25:14", [2, 0])
}

test "the latest change that a day can have is still made" {
  day = day_of([
    "service Marathon: 1440 min, $900, full turn",
    "technician Kim: Marathon, Polish",
    "23:59 in Kim",
    "23:59 walk-in Ana: Marathon, changes to Polish after 1439 min",
  ])
  ticket = (play(day).new.seating(0) else panic("she's seated")).ticket
  expect ticket.service.name == "Polish" and clock(ticket.end) == "47:58"
}

test "a change that the technician can't do is refused" {
  expect after_changes("09:00 walk-in Ana: Polish, asks for Mai, changes to Acrylic after 5 min")
    == ("Polish", "09:15", [0, 1])
}

test "a change that overruns makes an appointment wait, though it still goes first" {
  expect by_new_book([
    "10:40 walk-in Ana: Polish, changes to Gel after 5 min",
    "10:45 walk-in Bea: Acrylic",
    "11:00 appointment Zoe: Gel, with Linh",
  ]) == ["Linh 10:40", "Linh 12:10", "Linh 11:25"]
}

test "a change that only one book can make has a knock-on" with scenarios {
  day = mais_salon(:acrylic) + """
    technician Kim: Polish, Pedicure
    09:00 in Mai
    09:01 in Kim
    09:10 walk-in Ana: Polish
    10:00 walk-in Bea: Pedicure, changes to Acrylic after 5 min
    10:30 walk-in Cy: Acrylic
    11:00 out Mai
    """
  expect_printed("", day, """
    3 customers: 1 the same in both books, 2 in different hands, 0 only at a different time.

    TAKINGS

               Old book  New book   Change
    Mai          $77.00    $77.00    $0.00
    Kim           $0.00    $38.00  +$38.00
    The salon    $77.00   $115.00  +$38.00

    WAITING

                               Old book  New book
    Customers not served              1         0
    Appointments started late         0         0

    IN DIFFERENT HANDS

    #2 Bea, 10:00 walk-in, Pedicure
      Old book: Mai at 10:00, changed to Acrylic, $65.00
      New book: Kim at 10:00, $38.00 (doesn't do Acrylic)
      Why:      Turn counts at 10:00: half turns.
                Mai had 0 in the old book and ½ in the new.
                  +½ half turns
                Kim had 0 in the old book and 0 in the new.
                The old book's tie went to Mai, who clocked in first.
      Takings:  Mai -$65.00, Kim +$38.00, the salon -$27.00

    #3 Cy, 10:30 walk-in, Acrylic
      Old book: never seated
      New book: Mai at 10:30, $65.00
      Why:      Knock-on from #2 Bea.
                At 10:30 Mai was free in the new book, but had that customer in the old.
      Takings:  Mai +$65.00, the salon +$65.00

    """)
}
