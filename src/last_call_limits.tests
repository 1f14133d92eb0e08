// What still limits a last call: a stop that can't move, her next appointment and her next `out`.
import server/scenarios
import ./helpers { by_new_book, last_calls, lunch, mais_salon }
import ./main { expect_printed }

test "any other stop still limits a last call, to the minute" {
  stop = each("12:00 out Linh", "12:00 break Linh", "12:00 break Linh\n12:30 out Linh")
  visit = "10:55 walk-in Ana: Acrylic, waits 0 min"
  expect by_new_book([stop, visit], last_calls(9)) == ["nobody"]
  expect by_new_book([stop, visit], last_calls(10)) == ["Linh 10:55"]
}

test "a last call doesn't run past a stop that can't move" with scenarios {
  day = mais_salon(:gel) + """
    technician Linh: Polish, Pedicure, Gel
    09:00 in Mai
    09:05 in Linh
    17:00 out Mai
    17:00 break Linh
    17:30 out Linh
    16:30 walk-in Ana: Pedicure, waits 0 min
    16:35 walk-in Bea: Pedicure, waits 0 min
    """
  expect_printed("--protect 10 --last-call", day, """
    2 customers: 0 the same in both books, 2 in different hands, 0 only at a different time.

    TAKINGS

               Old book  New book   Change
    Mai          $38.00     $0.00  -$38.00
    Linh         $38.00     $0.00  -$38.00
    The salon    $76.00     $0.00  -$76.00

    WAITING

                               Old book  New book
    Customers not served              0         2
    Appointments started late         0         0

    TIME OFF

                        Old book  New book
    Break minutes lost         0         0
    Minutes kept late         15         0

    IN DIFFERENT HANDS

    #1 Ana, 16:30 walk-in, Pedicure
      Old book: Mai at 16:30, $38.00
      New book: left unserved at 16:30
      Why:      End of shift.
                Starting at 16:30, Mai would finish at 17:15, and stops at 17:00.
      Takings:  Mai -$38.00, the salon -$38.00

    #2 Bea, 16:35 walk-in, Pedicure
      Old book: Linh at 16:35, $38.00
      New book: left unserved at 16:35
      Why:      Upcoming break.
                Starting at 16:35, Linh would finish at 17:20, and stops at 17:00.
      Takings:  Linh -$38.00, the salon -$38.00

    """)
}

test "a last call, and the break that it moves, have to end by her next appointment" {
  (booked, seated) = each(("12:59", "nobody"), ("13:29", "nobody"), ("13:30", "Linh 11:45"))
  events = [
    lunch,
    "11:45 walk-in Ana: Acrylic, waits 0 min",
    "{booked} appointment Zoe: Gel, with Linh",
  ]
  expect by_new_book(events, last_calls()) == [seated, "Linh {booked}"]
}

test "a last call doesn't move a break into an appointment" with scenarios {
  day = mais_salon(:gel) + """
    09:00 in Mai
    12:00 break Mai
    12:30 back Mai
    11:45 walk-in Ana: Pedicure, waits 0 min
    11:50 walk-in Bea: Polish, waits 0 min
    12:59 appointment Carla: Gel, with Mai
    """
  expect_printed("--protect 0 --last-call", day, """
    3 customers: 1 the same in both books, 2 in different hands, 0 only at a different time.

    TAKINGS

               Old book  New book   Change
    Mai          $80.00    $54.00  -$26.00
    The salon    $80.00    $54.00  -$26.00

    WAITING

                               Old book  New book
    Customers not served              1         1
    Appointments started late         0         0

    TIME OFF

                        Old book  New book
    Break minutes lost        30         0
    Minutes kept late          0         0

    IN DIFFERENT HANDS

    #1 Ana, 11:45 walk-in, Pedicure
      Old book: Mai at 11:45, $38.00
      New book: left unserved at 11:45
      Why:      Break before an appointment.
                Starting at 11:45, Mai would be back at 13:00, and #3 Carla is booked for 12:59.
      Takings:  Mai -$38.00, the salon -$38.00

    #2 Bea, 11:50 walk-in, Polish
      Old book: left unserved at 11:50
      New book: Mai at 11:50 (last call), $12.00
      Why:      Knock-on from #1 Ana.
                At 11:50 Mai was free in the new book, but had that customer in the old.
      Takings:  Mai +$12.00, the salon +$12.00

    """)
}

test "a break that a last call moves has to end by her out, even if it has no length" {
  (back, out, seated) = each(
    ("12:30", "12:35", "nobody"),
    ("12:30", "13:29", "nobody"),
    ("12:30", "13:30", "Linh 11:45"),
    ("12:00", "12:35", "nobody"),
    ("12:00", "12:59", "nobody"),
    ("12:00", "13:00", "Linh 11:45"),
  )
  events = [
    "12:00 break Linh\n{back} back Linh\n{out} out Linh",
    "11:45 walk-in Ana: Acrylic, waits 0 min",
  ]
  expect by_new_book(events, last_calls()) == [seated]
}

test "a last call doesn't move a break past clocking out" with scenarios {
  day = mais_salon(:gel) + """
    09:00 in Mai
    17:00 break Mai
    17:30 back Mai
    17:50 out Mai
    16:25 walk-in Ana: Pedicure, waits 20 min
    """
  expect_printed("--protect 0 --last-call", day, """
    1 customer: 0 the same in both books, 1 in different hands, 0 only at a different time.

    TAKINGS

               Old book  New book   Change
    Mai          $38.00     $0.00  -$38.00
    The salon    $38.00     $0.00  -$38.00

    WAITING

                               Old book  New book
    Customers not served              0         1
    Appointments started late         0         0

    TIME OFF

                        Old book  New book
    Break minutes lost        10         0
    Minutes kept late          0         0

    IN DIFFERENT HANDS

    #1 Ana, 16:25 walk-in, Pedicure
      Old book: Mai at 16:25, $38.00
      New book: left unserved at 16:45
      Why:      Upcoming break.
                Starting at 16:25, Mai would finish at 17:10, and stops at 17:00.
      Takings:  Mai -$38.00, the salon -$38.00

    """)
}

test "a last call doesn't cost her a break and keep her late" with scenarios {
  day = mais_salon(:acrylic) + """
    09:00 in Mai
    17:30 break Mai
    17:45 back Mai
    18:00 out Mai
    17:29 walk-in Ana: Acrylic, waits 0 min
    """
  expect_printed("--protect 0 --last-call", day, """
    1 customer: 0 the same in both books, 1 in different hands, 0 only at a different time.

    TAKINGS

               Old book  New book   Change
    Mai          $65.00     $0.00  -$65.00
    The salon    $65.00     $0.00  -$65.00

    WAITING

                               Old book  New book
    Customers not served              0         1
    Appointments started late         0         0

    TIME OFF

                        Old book  New book
    Break minutes lost        15         0
    Minutes kept late         49         0

    IN DIFFERENT HANDS

    #1 Ana, 17:29 walk-in, Acrylic
      Old book: Mai at 17:29, $65.00
      New book: left unserved at 17:29
      Why:      Break before the end of a shift.
                Starting at 17:29, Mai would be back at 19:04, and clocks out at 18:00.
      Takings:  Mai -$65.00, the salon -$65.00

    """)
}

test "a later break that a last call pushes has to end by her next appointment" {
  (booked, seated) = each(("13:30", "nobody"), ("13:39", "nobody"), ("13:40", "Linh 11:45"))
  events = [
    lunch,
    "13:00 break Linh\n13:10 back Linh",
    "11:45 walk-in Ana: Acrylic, waits 0 min",
    "{booked} appointment Zoe: Gel, with Linh",
  ]
  expect by_new_book(events, last_calls()) == [seated, "Linh {booked}"]
}

test "a last call doesn't push a second break into an appointment" with scenarios {
  day = mais_salon(:acrylic) + """
    09:00 in Mai
    12:00 break Mai
    12:30 back Mai
    13:00 break Mai
    13:15 back Mai
    11:59 walk-in Ana: Pedicure, waits 0 min
    13:15 appointment Eve: Acrylic, with Mai, waits 10 min
    """
  expect_printed("--protect 0 --last-call", day, """
    2 customers: 1 the same in both books, 1 in different hands, 0 only at a different time.

    TAKINGS

               Old book  New book   Change
    Mai         $103.00    $65.00  -$38.00
    The salon   $103.00    $65.00  -$38.00

    WAITING

                               Old book  New book
    Customers not served              0         1
    Appointments started late         0         0

    TIME OFF

                        Old book  New book
    Break minutes lost        30         0
    Minutes kept late          0         0

    IN DIFFERENT HANDS

    #1 Ana, 11:59 walk-in, Pedicure
      Old book: Mai at 11:59, $38.00
      New book: left unserved at 11:59
      Why:      Break before an appointment.
                Starting at 11:59, Mai would be back at 13:29, and #2 Eve is booked for 13:15.
      Takings:  Mai -$38.00, the salon -$38.00

    """)
}

test "a moved break that ends at the next one's punch doesn't push it" with scenarios {
  day = mais_salon(:acrylic) + """
    09:00 in Mai
    12:00 break Mai
    12:30 back Mai
    13:00 break Mai
    13:15 back Mai
    11:45 walk-in Ana: Pedicure, waits 0 min
    13:10 appointment Eve: Acrylic, with Mai, waits 10 min
    """
  expect_printed("--sheet --protect 0 --last-call", day, """
    Customer  Came   For       Old book         New book
    #1 Ana    11:45  Pedicure  11:45-12:30 Mai  11:45-12:30 Mai
    #2 Eve    13:10  Acrylic   13:15-14:35 Mai  13:15-14:35 Mai

    Turns  Old book  New book
    Mai    1         2

    Breaks  Old book     New book
    Mai     12:00-12:30  12:30-13:00
    Mai     13:00-13:15  13:00-13:15

    """)
}
