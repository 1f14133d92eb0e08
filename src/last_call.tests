// Who gets a customer with `--last-call`. Its limits are in last_call_limits.tests.
import server/scenarios
import ./helpers {
  by_new_book, explained, last_calls, lunch, mais_lunch, mais_salon, opening_with, protect,
}
import ./main { expect_printed }
import ./replay
import ./report
import ./takings

test "a last call comes in her last minute, and can't move a break that has begun" {
  (waits, seated) = each(
    (0, "Linh 11:25"),
    (20, "Linh 11:45"),
    (34, "Linh 11:59"),
    (35, "nobody"),
    (65, "Linh 12:30"),
  )
  expect by_new_book([lunch, "11:25 walk-in Ana: Acrylic, waits {waits} min"], last_calls())
    == [seated]
}

test "there's no last call without the option" {
  expect by_new_book([lunch, "11:25 walk-in Ana: Acrylic, waits 20 min"], protect(0)) == ["nobody"]
}

test "a last call comes at her place in line" {
  leaving = "11:45 walk-in Ana: Acrylic, waits 0 min"
  fits = "11:45 walk-in Bea: Polish, asks for Linh, waits 5 min"
  expect by_new_book([lunch, leaving, fits], last_calls()) == ["Linh 11:45", "nobody"]
  expect by_new_book([lunch, fits, leaving], last_calls()) == ["Linh 11:45", "nobody"]
}

test "a last call goes to the fewest turns, and a tie to whoever clocked in first" {
  leaving = "11:45 walk-in Bea: Gel, waits 0 min"
  expect by_new_book([lunch, mais_lunch, leaving, leaving, leaving], last_calls())
    == ["Linh 11:45", "Mai 11:45", "nobody"]
  expect by_new_book([lunch, mais_lunch, "09:00 walk-in Ana: Polish", leaving], last_calls())
    == ["Linh 09:00", "Mai 11:45"]
}

test "someone who needs no last call keeps the customer, though she has more turns" {
  events = [lunch, "11:00 appointment Zoe: Gel, with Mai", "11:25 walk-in Ana: Gel, waits 20 min"]
  expect by_new_book(events, last_calls()) == ["Mai 11:00", "Mai 11:45"]
}

test "a request's last call is with the technician that she asked for" {
  expect by_new_book(
    [lunch, mais_lunch, "11:45 walk-in Ana: Gel, asks for Mai, waits 0 min"],
    last_calls(),
  ) == ["Mai 11:45"]
}

test "a last call never gives a request or an appointment to someone else" {
  visit = each("walk-in Ana: Gel, asks for Mai", "appointment Ana: Gel, with Mai")
  events = [each("", lunch), "11:30 appointment Zoe: Gel, with Mai", "11:40 {visit}, waits 5 min"]
  expect by_new_book(events, last_calls()) == ["Mai 11:30", "nobody"]
}

test "a last call moves a break, which delays the next customer" with scenarios {
  day = mais_salon(:gel) + """
    09:00 in Mai
    12:00 break Mai
    12:30 back Mai
    11:25 walk-in Ana: Pedicure, waits 20 min
    12:35 walk-in Bea: Polish, waits 30 min
    """
  expect_printed("--protect 0 --last-call", day, """
    2 customers: 0 the same in both books, 0 in different hands, 2 only at a different time.

    TAKINGS

               Old book  New book  Change
    Mai          $50.00    $50.00   $0.00
    The salon    $50.00    $50.00   $0.00

    WAITING

                               Old book  New book
    Customers not served              0         0
    Appointments started late         0         0

    TIME OFF

                        Old book  New book
    Break minutes lost        10         0
    Minutes kept late          0         0

    SAME TECHNICIAN, DIFFERENT TIME

    #1 Ana, 11:25 walk-in, Pedicure
      Old book: Mai at 11:25, $38.00
      New book: Mai at 11:45 (last call), $38.00
      Why:      Upcoming break.
                Starting at 11:25, Mai would finish at 12:10, and stops at 12:00.
      Takings:  no change

    #2 Bea, 12:35 walk-in, Polish
      Old book: Mai at 12:35, $12.00
      New book: Mai at 13:00, $12.00
      Why:      Moved break.
                At 12:35 Mai was on her 12:00 break, moved to 12:30-13:00.
      Takings:  no change

    """)
}

test "there's no last call if someone comes free in her last minute" with scenarios {
  day = mais_salon(:gel) + """
    technician Linh: Polish, Pedicure, Gel
    09:00 in Mai
    09:05 in Linh
    12:00 break Mai
    12:30 back Mai
    11:00 appointment Ana: Pedicure, with Linh
    11:25 walk-in Bea: Pedicure, waits 20 min
    """
  expect_printed("--protect 0 --last-call", day, """
    2 customers: 1 the same in both books, 1 in different hands, 0 only at a different time.

    TAKINGS

               Old book  New book   Change
    Mai          $38.00     $0.00  -$38.00
    Linh         $38.00    $76.00  +$38.00
    The salon    $76.00    $76.00    $0.00

    WAITING

                               Old book  New book
    Customers not served              0         0
    Appointments started late         0         0

    TIME OFF

                        Old book  New book
    Break minutes lost        10         0
    Minutes kept late          0         0

    IN DIFFERENT HANDS

    #2 Bea, 11:25 walk-in, Pedicure
      Old book: Mai at 11:25, $38.00
      New book: Linh at 11:45, $38.00
      Why:      Upcoming break.
                Starting at 11:25, Mai would finish at 12:10, and stops at 12:00.
      Takings:  Mai -$38.00, Linh +$38.00

    """)
}

// How a last call is explained, and marked.

test "at a last call, a stop that didn't limit it gives way to the next explanation" {
  (event, why) = each(
    ("12:59 appointment Zoe: Gel, with Linh", "Break before an appointment."),
    (
      "12:59 appointment Zoe: Gel, with Linh\n11:50 out Mai\n11:50 in Mai",
      "Break before an appointment.",
    ),
    ("11:50 out Linh\n11:50 in Linh", "End of shift."),
    ("", "Turn counts at 11:45: half turns."),
  )
  leaving = "11:45 walk-in Ana: Gel, waits 0 min"
  events = [lunch, mais_lunch, "09:00 walk-in Xia: Polish", leaving, event]
  expect explained(1, events, last_calls()).contains("Why:      {why}\n")
}

test "a break is still the explanation in her last minute, if she needed no last call" {
  leaving = "11:45 walk-in Ana: Gel, waits 0 min"
  expect explained(0, [lunch, leaving], last_calls())
    .contains("New book: Mai at 11:45, $40.00\n  Why:      Upcoming break.\n")
}

test "the counts explain a last call that went to someone else" with scenarios {
  day = mais_salon(:gel) + """
    technician Linh: Polish, Pedicure, Gel
    09:00 in Mai
    09:05 in Linh
    12:00 break Mai
    12:30 back Mai
    12:00 break Linh
    12:30 back Linh
    10:00 walk-in Ana: Polish
    11:30 walk-in Bea: Pedicure, waits 0 min, changes to Gel after 10 min
    """
  expect_printed("--protect 0 --last-call", day, """
    2 customers: 1 the same in both books, 1 in different hands, 0 only at a different time.

    TAKINGS

               Old book  New book   Change
    Mai          $54.00    $12.00  -$42.00
    Linh          $0.00    $42.00  +$42.00
    The salon    $54.00    $54.00    $0.00

    WAITING

                               Old book  New book
    Customers not served              0         0
    Appointments started late         0         0

    TIME OFF

                        Old book  New book
    Break minutes lost        20         0
    Minutes kept late          0         0

    IN DIFFERENT HANDS

    #2 Bea, 11:30 walk-in, Pedicure
      Old book: Mai at 11:30, changed to Gel, $42.00
      New book: Linh at 11:30 (last call), changed to Gel, $42.00
      Why:      Turn counts at 11:30: half turns.
                Mai had 0 in the old book and ½ in the new.
                  +½ half turns
                Linh had 0 in the old book and 0 in the new.
                The old book's tie went to Mai, who clocked in first.
      Takings:  Mai -$42.00, Linh +$42.00

    """)
}

test "a last call is marked in the new book, right after the time" {
  events = [lunch, "11:25 walk-in Ana: Acrylic, waits 20 min, changes to Gel after 5 min"]
  expect explained(0, events, last_calls()) == """
    #1 Ana, 11:25 walk-in, Acrylic
      Old book: Linh at 11:25, changed to Gel, $40.00
      New book: Linh at 11:45 (last call), changed to Gel, $40.00
      Why:      Upcoming break.
                Starting at 11:25, Linh would finish at 12:40, and stops at 12:00.
      Takings:  no change

    """
}

test "the mark alone doesn't make a turn differ" {
  day = opening_with([lunch, "11:45 walk-in Ana: Acrylic, waits 0 min"])
  turns = takings.turns(day, replay.play(day, last_calls()))
  expect turns[0].is_last_call

  text = report.comparison(day, turns)
  expect text.starts_with("1 customer: 1 the same in both books") and not text.contains("Ana")
}

test "the sheet has no mark for a last call" with scenarios {
  day = mais_salon(:gel) + """
    09:00 in Mai
    12:00 break Mai
    12:30 back Mai
    11:25 walk-in Ana: Pedicure, waits 20 min
    11:45 walk-in Bea: Polish, waits 10 min
    13:00 appointment Carla: Gel, with Mai
    """
  expect_printed("--protect 0 --last-call --sheet", day, """
    Customer  Came   For       Old book         New book
    #1 Ana    11:25  Pedicure  11:25-12:10 Mai  11:45-12:30 Mai
    #2 Bea    11:45  Polish    not served       not served
    #3 Carla  13:00  Gel       13:00-13:50 Mai  13:00-13:50 Mai

    Turns  Old book  New book
    Mai    1         2

    Breaks  Old book     New book
    Mai     12:00-12:30  12:30-13:00

    """)
}
