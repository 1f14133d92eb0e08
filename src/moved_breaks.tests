// With `--protect`, a break waits for her chair to be empty, and keeps its length.
import server/scenarios
import ./helpers { by_new_book, lunch, mais_salon, opening_with, protect, seatings }
import ./main { expect_printed }
import ./replay
import ./sheet
import ./wording { span }

fn linhs_breaks(events: [Str]) -> List<Text> {
  salon = replay.play(opening_with(events), protect(0)).new
  salon.stations[0].time_off.breaks.map(rest => span(rest.start, rest.end()))
}

const busy_until_12_10 = "11:25 appointment Zoe: Gel, with Linh"

test "a break waits for her customer, and for her earlier breaks, even if it has no length" {
  expect linhs_breaks([
    busy_until_12_10,
    lunch,
    "12:35 break Linh\n12:35 back Linh",
    "12:35 break Linh\n12:45 back Linh",
    "14:00 break Linh\n14:05 back Linh",
  ]) == ["12:10-12:40", "12:40-12:40", "12:40-12:50", "14:00-14:05"]
}

test "a change that ends a service at once lets her break start in that minute" {
  expect linhs_breaks([
    lunch,
    "11:45 appointment Zoe: Gel, with Linh, changes to Polish after 20 min",
  ]) == ["12:05-12:35"]
}

test "she gets nobody until a moved break ends, whatever she has punched since" {
  visit = each("walk-in Ana: Acrylic", "appointment Ana: Gel, with Linh")
  since = each("", "12:31 out Linh\n12:32 in Linh")
  expect by_new_book([busy_until_12_10, lunch, since, "12:05 {visit}"], protect(0))
    == ["Linh 11:25", "Linh 12:40"]
}

test "a break of no length keeps nobody waiting" {
  events = [busy_until_12_10, "12:00 break Linh\n12:00 back Linh", "12:05 walk-in Ana: Acrylic"]
  expect by_new_book(events, protect(0)) == ["Linh 11:25", "Linh 12:10"]
}

test "a break that ends with out, or never, isn't moved or listed" {
  day = opening_with([
    busy_until_12_10,
    "12:00 break Linh\n12:30 out Linh\n12:30 in Linh",
    "12:30 walk-in Ana: Acrylic",
    "15:00 break Linh",
  ])
  played = replay.play(day, protect(0))
  expect seatings(day, played.new) == ["Linh 11:25", "Linh 12:30"]
  expect sheet.both_books(day, played).ends_with("\n\nBreaks  Old book  New book\n")
}

test "breaks are still moved after midnight, as far as a day can push them" {
  day = opening_with([
    "service Marathon: 1440 min, $900, full turn",
    "technician Kim: Marathon",
    "23:00 in Kim",
    "23:49 appointment Zoe: Marathon, with Kim",
    "23:50 break Kim\n23:59 back Kim\n23:59 break Kim\n23:59 back Kim",
  ])
  expect sheet.both_books(day, replay.play(day, protect(0)))
    .ends_with("Kim     23:50-23:59  47:49-47:58\nKim     23:59-23:59  47:58-47:58\n")
}

test "a change in the chair can still move a break past her out" {
  expect linhs_breaks([
    lunch,
    "12:30 out Linh",
    "11:45 walk-in Ana: Polish, changes to Gel after 5 min",
  ]) == ["12:30-13:00"]
}

test "a change in the chair moves a break, which makes an appointment late" with scenarios {
  day = mais_salon(:acrylic) + """
    technician Linh: Polish, Pedicure
    09:50 in Mai
    09:55 in Linh
    12:00 break Mai
    12:30 back Mai
    11:40 walk-in Ana: Polish, changes to Acrylic after 5 min
    13:15 appointment Bea: Pedicure, with Mai, waits 30 min
    """
  expect_printed("--protect 0", day, """
    2 customers: 1 the same in both books, 0 in different hands, 1 only at a different time.

    TAKINGS

               Old book  New book  Change
    Mai         $103.00   $103.00   $0.00
    Linh          $0.00     $0.00   $0.00
    The salon   $103.00   $103.00   $0.00

    WAITING

                               Old book  New book
    Customers not served              0         0
    Appointments started late         0         1

    TIME OFF

                        Old book  New book
    Break minutes lost        30         0
    Minutes kept late          0         0

    SAME TECHNICIAN, DIFFERENT TIME

    #2 Bea, 13:15 appointment with Mai, Pedicure
      Old book: Mai at 13:15, $38.00
      New book: Mai at 13:30, $38.00
      Why:      Moved break.
                At 13:15 Mai was on her 12:00 break, moved to 13:00-13:30.
      Takings:  no change

    """)
}

const several_breaks = mais_salon(:acrylic) + """
  technician Linh: Polish, Pedicure
  09:50 in Mai
  09:55 in Linh
  12:00 break Mai
  12:30 back Mai
  12:15 break Linh
  12:25 back Linh
  12:50 break Mai
  13:05 back Mai
  13:40 out Mai
  13:30 break Linh
  13:50 out Linh
  11:45 appointment Ana: Acrylic, with Mai
  13:20 walk-in Bea: Polish, waits 10 min
  """

test "the sheet lists breaks in the order of their punches" with scenarios {
  expect_printed("--sheet --protect 0", several_breaks, """
    Customer  Came   For      Old book         New book
    #1 Ana    11:45  Acrylic  11:45-13:05 Mai  11:45-13:05 Mai
    #2 Bea    13:20  Polish   13:20-13:35 Mai  not served

    Turns  Old book  New book
    Mai    0         1
    Linh   0         0

    Breaks  Old book     New book
    Mai     12:00-12:30  13:05-13:35
    Linh    12:15-12:25  12:15-12:25
    Mai     12:50-13:05  13:35-13:50

    """)
}

test "a break that's moved past clocking out loses those minutes" with scenarios {
  expect_printed("--protect 0", several_breaks, """
    2 customers: 1 the same in both books, 1 in different hands, 0 only at a different time.

    TAKINGS

               Old book  New book   Change
    Mai          $77.00    $65.00  -$12.00
    Linh          $0.00     $0.00    $0.00
    The salon    $77.00    $65.00  -$12.00

    WAITING

                               Old book  New book
    Customers not served              0         1
    Appointments started late         0         0

    TIME OFF

                        Old book  New book
    Break minutes lost        45        10
    Minutes kept late          0         0

    IN DIFFERENT HANDS

    #2 Bea, 13:20 walk-in, Polish
      Old book: Mai at 13:20, $12.00
      New book: left unserved at 13:30
      Why:      Moved break.
                At 13:20 Mai was on her 12:00 break, moved to 13:05-13:35.
      Takings:  Mai -$12.00, the salon -$12.00

    """)
}

test "the sheet shows a service and a moved break that run past midnight" with scenarios {
  day = mais_salon(:acrylic) + """
    technician Kim: Polish, Pedicure
    22:00 in Mai
    22:00 in Kim
    23:30 appointment Ana: Pedicure, with Mai, changes to Acrylic after 40 min
    23:40 break Mai
    23:55 back Mai
    23:59 walk-in Bea: Polish
    23:59 walk-in Cy: Polish, waits 60 min
    """
  expect_printed("--sheet --protect 0", day, """
    Customer  Came   For       Old book         New book
    #1 Ana    23:30  Pedicure  23:30-24:50 Mai  23:30-24:50 Mai
    #2 Bea    23:59  Polish    23:59-24:14 Kim  23:59-24:14 Kim
    #3 Cy     23:59  Polish    not served       not served

    Turns  Old book  New book
    Mai    0         1
    Kim    0         ½

    Breaks  Old book     New book
    Mai     23:40-23:55  24:50-25:05

    """)
}
