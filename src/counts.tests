// Which parts a count is split into, and which of them are said to have decided a turn.
import server/scenarios
import ./helpers { mais_salon, opening_with }
import ./main { expect_printed }
import ./replay

const linh = 0
const mai = 1

// Returns the counts of the old book's pick and the new book's, if they decided the last turn.
fn last_counts(events: [Str]) -> (Counts, Counts)? {
  day = opening_with(events)
  parting = try replay.play(day).partings.get(day.visits.size - 1)
  if parting.cause is :counts(old_pick, new_pick) { (old_pick, new_pick) } else { none }
}

fn deciders(events: [Str]) -> List<Source> {
  (old_pick, new_pick) = last_counts(events) else return []
  deciding_sources(old_pick, new_pick)
}

test "each replaced rule is named when it alone decides a turn" {
  next = "10:00 walk-in Bea: Gel"
  expect deciders(["09:00 walk-in Ana: Polish", next]) == [:half_turns]
  expect deciders(["09:00 walk-in Ana: Gel, asks for Linh", next]) == [:requests]
  expect deciders(["09:00 appointment Ana: Gel, with Linh", next]) == [:appointments]
  expect deciders([
    "09:00 break Linh",
    "09:00 walk-in Ana: Gel",
    "09:30 back Linh",
    next,
    "11:00 walk-in Cy: Gel",
  ]) == [:passed_over_on_break]
  expect deciders([
    "09:00 walk-in Ana: Gel",
    "10:00 walk-in Bea: Acrylic",
    "12:00 walk-in Cy: Gel",
    "13:00 walk-in Di: Gel",
  ]) == [:passed_over_for_skill]
  expect deciders([
    "09:00 walk-in Ana: Gel",
    "09:00 walk-in Bea: Gel, changes to Polish after 5 min",
    "10:00 walk-in Cy: Gel",
  ]) == [:changes]
}

test "the gaps lead from each old count to the new one" {
  events = ["09:00 walk-in Ana: Polish", "10:00 walk-in Bea: Gel", "11:00 walk-in Cy: Gel"]
  expect last_counts(events)
    == (
      Counts {
        technician: mai,
        old: 0,
        new: 2,
        gaps: [Gap { source: :earlier_differences, halves: 2 }],
      },
      Counts {
        technician: linh,
        old: 2,
        new: 1,
        gaps: [
          Gap { source: :half_turns, halves: 1 },
          Gap { source: :earlier_differences, halves: -2 },
        ],
      },
    )
}

test "a request that neither book counted isn't a reason" with scenarios {
  day = """
    service Pedicure: 45 min, $38, full turn
    technician Mai: Pedicure
    technician Kim: Pedicure
    09:00 in Mai
    09:01 in Kim
    10:00 walk-in Ana: Pedicure
    11:45 walk-in Bea: Pedicure, asks for Mai, waits 10 min
    11:45 walk-in Cy: Pedicure, waits 10 min
    12:00 appointment Eve: Pedicure, with Mai
    12:00 appointment Fay: Pedicure, with Kim
    14:00 walk-in Dee: Pedicure
    """
  expect_printed("", day, """
    6 customers: 1 the same in both books, 3 in different hands, 2 only at a different time.

    TAKINGS

               Old book  New book   Change
    Mai         $152.00    $76.00  -$76.00
    Kim          $76.00    $76.00    $0.00
    The salon   $228.00   $152.00  -$76.00

    WAITING

                               Old book  New book
    Customers not served              0         2
    Appointments started late         2         0

    IN DIFFERENT HANDS

    #2 Bea, 11:45 walk-in asking for Mai, Pedicure
      Old book: Mai at 11:45, $38.00
      New book: left unserved at 11:55
      Why:      Upcoming appointment.
                Starting at 11:45, Mai would finish at 12:30, and #4 Eve is booked for 12:00.
      Takings:  Mai -$38.00, the salon -$38.00

    #3 Cy, 11:45 walk-in, Pedicure
      Old book: Kim at 11:45, $38.00
      New book: left unserved at 11:55
      Why:      Upcoming appointment.
                Starting at 11:45, Kim would finish at 12:30, and #5 Fay is booked for 12:00.
      Takings:  Kim -$38.00, the salon -$38.00

    #6 Dee, 14:00 walk-in, Pedicure
      Old book: Mai at 14:00, $38.00
      New book: Kim at 14:00, $38.00
      Why:      Turn counts at 14:00: earlier differences.
                Mai had 1 in the old book and 2 in the new.
                  +1 appointments
                Kim had 1 in the old book and 1 in the new.
                  +1 appointments
                  -1 earlier differences
                The old book's tie went to Mai, who clocked in first.
      Takings:  Mai -$38.00, Kim +$38.00

    SAME TECHNICIAN, DIFFERENT TIME

    #4 Eve, 12:00 appointment with Mai, Pedicure
      Old book: Mai at 12:30, $38.00
      New book: Mai at 12:00, $38.00
      Why:      Knock-on from #2 Bea.
                At 12:00 Mai was free in the new book, but had that customer in the old.
      Takings:  no change

    #5 Fay, 12:00 appointment with Kim, Pedicure
      Old book: Kim at 12:30, $38.00
      New book: Kim at 12:00, $38.00
      Why:      Knock-on from #3 Cy.
                At 12:00 Kim was free in the new book, but had that customer in the old.
      Takings:  no change

    """)
}

test "a change is only in the count of the technician who had it in the new book" with scenarios {
  day = mais_salon(:acrylic) + """
    technician Kim: Polish, Pedicure, Acrylic
    09:00 in Mai
    09:01 in Kim
    10:00 walk-in Ana: Polish
    10:20 walk-in Bea: Polish, changes to Pedicure after 5 min
    12:00 walk-in Cy: Pedicure
    """
  expect_printed("", day, """
    3 customers: 1 the same in both books, 2 in different hands, 0 only at a different time.

    TAKINGS

               Old book  New book  Change
    Mai          $50.00    $50.00   $0.00
    Kim          $38.00    $38.00   $0.00
    The salon    $88.00    $88.00   $0.00

    WAITING

                               Old book  New book
    Customers not served              0         0
    Appointments started late         0         0

    IN DIFFERENT HANDS

    #2 Bea, 10:20 walk-in, Polish
      Old book: Mai at 10:20, changed to Pedicure, $38.00
      New book: Kim at 10:20, changed to Pedicure, $38.00
      Why:      Turn counts at 10:20: half turns.
                Mai had 0 in the old book and ½ in the new.
                  +½ half turns
                Kim had 0 in the old book and 0 in the new.
                The old book's tie went to Mai, who clocked in first.
      Takings:  Mai -$38.00, Kim +$38.00

    #3 Cy, 12:00 walk-in, Pedicure
      Old book: Kim at 12:00, $38.00
      New book: Mai at 12:00, $38.00
      Why:      Turn counts at 12:00: changes in the chair, earlier differences.
                Kim had 0 in the old book and 1 in the new.
                  +½ changes in the chair
                  +½ earlier differences
                Mai had 1 in the old book and ½ in the new.
                  -½ earlier differences
      Takings:  Kim -$38.00, Mai +$38.00

    """)
}

test "turns lost on a break and for a skill are separate parts" with scenarios {
  day = mais_salon(:acrylic) + """
    technician Kim: Polish, Pedicure
    09:00 in Mai
    09:01 in Kim
    09:10 walk-in Ana: Pedicure
    10:00 walk-in Bea: Acrylic
    11:30 break Kim
    11:40 walk-in Cy: Pedicure
    12:00 back Kim
    12:30 walk-in Dee: Pedicure
    13:30 walk-in Eve: Pedicure
    """
  expect_printed("", day, """
    5 customers: 4 the same in both books, 1 in different hands, 0 only at a different time.

    TAKINGS

               Old book  New book   Change
    Mai         $179.00   $141.00  -$38.00
    Kim          $38.00    $76.00  +$38.00
    The salon   $217.00   $217.00    $0.00

    WAITING

                               Old book  New book
    Customers not served              0         0
    Appointments started late         0         0

    IN DIFFERENT HANDS

    #5 Eve, 13:30 walk-in, Pedicure
      Old book: Mai at 13:30, $38.00
      New book: Kim at 13:30, $38.00
      Why:      Turn counts at 13:30: passed over on a break, passed over for a skill.
                Mai had 3 in the old book and 3 in the new.
                Kim had 3 in the old book and 1 in the new.
                  -1 passed over on a break
                  -1 passed over for a skill
                The old book's tie went to Mai, who clocked in first.
      Takings:  Mai -$38.00, Kim +$38.00

    """)
}

test "a small request and a small appointment are half a turn each" with scenarios {
  day = mais_salon(:acrylic) + """
    technician Kim: Polish, Pedicure
    09:00 in Mai
    09:01 in Kim
    09:10 walk-in Ana: Pedicure
    09:10 walk-in Bea: Polish, asks for Kim
    09:30 appointment Cy: Polish, with Kim
    10:00 walk-in Dee: Pedicure
    """
  expect_printed("", day, """
    4 customers: 3 the same in both books, 1 in different hands, 0 only at a different time.

    TAKINGS

               Old book  New book   Change
    Mai          $38.00    $76.00  +$38.00
    Kim          $62.00    $24.00  -$38.00
    The salon   $100.00   $100.00    $0.00

    WAITING

                               Old book  New book
    Customers not served              0         0
    Appointments started late         0         0

    IN DIFFERENT HANDS

    #4 Dee, 10:00 walk-in, Pedicure
      Old book: Kim at 10:00, $38.00
      New book: Mai at 10:00, $38.00
      Why:      Turn counts at 10:00: requests, appointments.
                Kim had 0 in the old book and 1 in the new.
                  +½ requests
                  +½ appointments
                Mai had 1 in the old book and 1 in the new.
                The new book's tie went to Mai, who clocked in first.
      Takings:  Kim -$38.00, Mai +$38.00

    """)
}
