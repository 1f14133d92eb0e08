// With `--protect`, she has to be back from any break that a walk-in or a request would move by her
// next appointment and her next `out`.
import server/scenarios
import ./day { Minutes }
import ./helpers { by_new_book, lunch, mais_salon, protect }
import ./main { expect_printed }

test "a break that a walk-in would move has to end by her next appointment, to the minute" {
  (booked, chosen) = each(("12:39", "Mai"), ("12:40", "Linh"))
  events = [lunch, "11:25 walk-in Ana: Gel", "{booked} appointment Zoe: Gel, with Linh"]
  expect by_new_book(events, protect(15)) == ["{chosen} 11:25", "Linh {booked}"]
}

test "a break that a walk-in wouldn't move may run into an appointment" {
  (arrives, chosen) = each(("11:15", "Linh"), ("11:16", "Mai"))
  events = [lunch, "{arrives} walk-in Ana: Gel", "12:20 appointment Zoe: Gel, with Linh"]
  expect by_new_book(events, protect(15)) == ["{chosen} {arrives}", "Linh 12:30"]
}

test "a break isn't moved into an appointment for a walk-in" with scenarios {
  day = mais_salon(:acrylic) + """
    technician Linh: Polish, Pedicure
    09:50 in Mai
    09:55 in Linh
    12:00 break Mai
    12:30 back Mai
    11:25 walk-in Ana: Pedicure
    12:35 appointment Bea: Polish, with Mai
    """
  expect_printed("--protect 15", day, """
    2 customers: 1 the same in both books, 1 in different hands, 0 only at a different time.

    TAKINGS

               Old book  New book   Change
    Mai          $50.00    $12.00  -$38.00
    Linh          $0.00    $38.00  +$38.00
    The salon    $50.00    $50.00    $0.00

    WAITING

                               Old book  New book
    Customers not served              0         0
    Appointments started late         0         0

    TIME OFF

                        Old book  New book
    Break minutes lost        10         0
    Minutes kept late          0         0

    IN DIFFERENT HANDS

    #1 Ana, 11:25 walk-in, Pedicure
      Old book: Mai at 11:25, $38.00
      New book: Linh at 11:25, $38.00
      Why:      Break before an appointment.
                Starting at 11:25, Mai would be back at 12:40, and #2 Bea is booked for 12:35.
      Takings:  Mai -$38.00, Linh +$38.00

    """)
}

test "each break that a walk-in would push has to end by her out, to the minute" {
  (out, chosen) = each(("12:59", "Mai"), ("13:00", "Linh"))
  events = [
    lunch,
    "12:35 break Linh\n12:45 back Linh",
    "12:45 break Linh\n12:55 back Linh",
    "{out} out Linh",
    "11:25 walk-in Ana: Gel",
  ]
  expect by_new_book(events, protect(each<Minutes>(10, 1440))) == ["{chosen} 11:25"]
}

test "a walk-in's moved break may end at the very minute of out, and an appointment's later"
    with scenarios {
  day = mais_salon(:acrylic) + """
    technician Kim: Polish, Pedicure, Acrylic
    technician Rosa: Pedicure
    09:00 in Mai
    09:01 in Kim
    09:02 in Rosa
    17:30 break Mai
    17:46 back Mai
    18:00 out Mai
    17:30 break Kim
    17:45 back Kim
    18:00 out Kim
    17:30 break Rosa
    17:45 back Rosa
    18:00 out Rosa
    17:00 walk-in Ana: Pedicure, waits 0 min
    17:05 appointment Eve: Pedicure, with Rosa
    """
  expect_printed("--sheet --protect 15", day, """
    Customer  Came   For       Old book          New book
    #1 Ana    17:00  Pedicure  17:00-17:45 Mai   17:00-17:45 Kim
    #2 Eve    17:05  Pedicure  17:05-17:50 Rosa  17:05-17:50 Rosa

    Turns  Old book  New book
    Mai    1         0
    Kim    0         1
    Rosa   0         1

    Breaks  Old book     New book
    Mai     17:30-17:46  17:30-17:46
    Kim     17:30-17:45  17:45-18:00
    Rosa    17:30-17:45  17:50-18:05

    """)
}

test "a break that ends with out isn't pushed, but that out limits the one before it" {
  (out, seated) = each(("12:39", "nobody"), ("12:40", "Linh 11:25"))
  events = [lunch, "12:35 break Linh\n{out} out Linh", "11:25 walk-in Ana: Gel, asks for Linh"]
  expect by_new_book(events, protect(10)) == [seated]
}

test "an out in this very minute doesn't limit a moved break" {
  expect by_new_book(
    ["11:25 out Linh\n11:25 in Linh", lunch, "11:25 walk-in Ana: Gel"],
    protect(10),
  ) == ["Linh 11:25"]
}

test "a walk-in may run N minutes past her out, but not if that moves a break in her next shift" {
  (due, chosen) = each(("12:09", "Mai"), ("12:10", "Linh"))
  events = [
    "12:00 out Linh\n12:05 in Linh",
    "{due} break Linh\n12:20 back Linh",
    "11:25 walk-in Ana: Gel",
  ]
  expect by_new_book(events, protect(10)) == ["{chosen} 11:25"]
}

test "a break in her next shift is explained by the out before it" with scenarios {
  day = mais_salon(:acrylic) + """
    technician Kim: Polish, Pedicure
    09:00 in Mai
    09:01 in Kim
    12:00 out Mai
    12:05 in Mai
    12:09 break Mai
    12:20 back Mai
    11:25 walk-in Ana: Pedicure
    """
  expect_printed("--protect 10", day, """
    1 customer: 0 the same in both books, 1 in different hands, 0 only at a different time.

    TAKINGS

               Old book  New book   Change
    Mai          $38.00     $0.00  -$38.00
    Kim           $0.00    $38.00  +$38.00
    The salon    $38.00    $38.00    $0.00

    WAITING

                               Old book  New book
    Customers not served              0         0
    Appointments started late         0         0

    TIME OFF

                        Old book  New book
    Break minutes lost         1         0
    Minutes kept late          5         0

    IN DIFFERENT HANDS

    #1 Ana, 11:25 walk-in, Pedicure
      Old book: Mai at 11:25, $38.00
      New book: Kim at 11:25, $38.00
      Why:      Break before the end of a shift.
                Starting at 11:25, Mai would be back at 12:21, and clocks out at 12:00.
      Takings:  Mai -$38.00, Kim +$38.00

    """)
}
