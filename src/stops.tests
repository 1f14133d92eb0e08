// With `--protect N`, a walk-in or a request may run at most N minutes past her technician's stop.
import server/scenarios
import ./day_file { BadLine }
import ./helpers { by_new_book, mais_salon, opening_with, protect }
import ./main { expect_printed }
import ./replay

test "a walk-in or a request has to end within N minutes of her stop, to the minute" {
  stop = each(
    "12:00 out Linh",
    "12:00 break Linh",
    "12:00 break Linh\n12:00 back Linh",
    "12:00 break Linh\n12:30 back Linh",
    "12:00 break Linh\n12:30 out Linh",
  )
  expect by_new_book([stop, "11:25 walk-in Ana: Gel"], protect(10)) == ["Linh 11:25"]
  expect by_new_book([stop, "11:25 walk-in Ana: Gel"], protect(9)) == ["Mai 11:25"]
  expect by_new_book([stop, "11:25 walk-in Ana: Gel, asks for Linh, waits 5 min"], protect(9))
    == ["nobody"]
}

test "a punch in this very minute isn't her stop" {
  expect by_new_book(["12:00 out Linh", "12:00 in Linh", "11:59 walk-in Ana: Acrylic"], protect(0))
    == ["Linh 12:00"]
}

test "her stop doesn't limit an appointment or a change in the chair" {
  visit = each("appointment Ana: Gel, with Linh", "walk-in Ana: Polish, changes to Gel after 5 min")
  seating =
    replay.play(opening_with(["12:00 out Linh", "11:45 {visit}"]), protect(0)).new.seating(0)
  expect seating?.technician == 0 and seating?.ticket.end == 12 * 60 + 30
}

test "being passed over for her stop costs no turn" {
  events = [
    "09:00 walk-in Ana: Polish",
    "09:00 walk-in Bea: Polish",
    "11:50 walk-in Cy: Polish",
    "12:00 break Linh",
    "12:30 back Linh",
    "12:30 walk-in Di: Gel",
  ]
  expect by_new_book(events, protect(0)) == ["Linh 09:00", "Mai 09:00", "Mai 11:50", "Linh 12:30"]
}

test "looking ahead to a punch that makes no sense still refuses it by its line" {
  punches = each("break Linh\n12:10 break Linh\n12:20 back Linh", "out Linh\n12:10 back Linh")
  expect by_new_book(["11:30 walk-in Ana: Gel", "12:00 {punches}"], protect(30)) fails BadLine {
    line: 10,
    ..,
  }
}

const pedicure_before_lunch = mais_salon(:acrylic) + """
  technician Linh: Polish, Pedicure
  09:50 in Mai
  09:55 in Linh
  12:00 break Mai
  12:30 back Mai
  11:25 walk-in Ana: Pedicure
  12:30 walk-in Bea: Polish, asks for Mai, waits 10 min
  """

test "a walk-in who would overrun a break by too much goes to someone else" with scenarios {
  expect_printed("--protect 9", pedicure_before_lunch, """
    2 customers: 1 the same in both books, 1 in different hands, 0 only at a different time.

    TAKINGS

               Old book  New book   Change
    Mai          $50.00    $12.00  -$38.00
    Linh          $0.00    $38.00  +$38.00
    The salon    $50.00    $50.00    $0.00

    WAITING

                               Old book  New book
    Customers not served              0         0
    Appointments started late         0         0

    TIME OFF

                        Old book  New book
    Break minutes lost        10         0
    Minutes kept late          0         0

    IN DIFFERENT HANDS

    #1 Ana, 11:25 walk-in, Pedicure
      Old book: Mai at 11:25, $38.00
      New book: Linh at 11:25, $38.00
      Why:      Upcoming break.
                Starting at 11:25, Mai would finish at 12:10, and stops at 12:00.
      Takings:  Mai -$38.00, Linh +$38.00

    """)
}

test "the sheet shows a moved break, and the request that waited for it" with scenarios {
  expect_printed("--protect 10 --sheet", pedicure_before_lunch, """
    Customer  Came   For       Old book         New book
    #1 Ana    11:25  Pedicure  11:25-12:10 Mai  11:25-12:10 Mai
    #2 Bea    12:30  Polish    12:30-12:45 Mai  12:40-12:55 Mai

    Turns  Old book  New book
    Mai    1         1½
    Linh   0         0

    Breaks  Old book     New book
    Mai     12:00-12:30  12:10-12:40

    """)
}

test "the end of a shift loses a request, which has a knock-on" with scenarios {
  day = mais_salon(:acrylic) + """
    technician Linh: Polish, Pedicure
    09:50 in Mai
    09:55 in Linh
    18:00 out Mai
    19:00 out Linh
    17:30 walk-in Ana: Pedicure, asks for Mai, waits 5 min
    17:45 walk-in Bea: Polish
    """
  expect_printed("--protect 0", day, """
    2 customers: 0 the same in both books, 2 in different hands, 0 only at a different time.

    TAKINGS

               Old book  New book   Change
    Mai          $38.00    $12.00  -$26.00
    Linh         $12.00     $0.00  -$12.00
    The salon    $50.00    $12.00  -$38.00

    WAITING

                               Old book  New book
    Customers not served              0         1
    Appointments started late         0         0

    TIME OFF

                        Old book  New book
    Break minutes lost         0         0
    Minutes kept late         15         0

    IN DIFFERENT HANDS

    #1 Ana, 17:30 walk-in asking for Mai, Pedicure
      Old book: Mai at 17:30, $38.00
      New book: left unserved at 17:35
      Why:      End of shift.
                Starting at 17:30, Mai would finish at 18:15, and stops at 18:00.
      Takings:  Mai -$38.00, the salon -$38.00

    #2 Bea, 17:45 walk-in, Polish
      Old book: Linh at 17:45, $12.00
      New book: Mai at 17:45, $12.00
      Why:      Knock-on from #1 Ana.
                At 17:45 Mai was free in the new book, but had that customer in the old.
      Takings:  Linh -$12.00, Mai +$12.00

    """)
}
