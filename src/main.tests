// These tests run the real main on a simulated machine.
import server/scenarios { CommandResult, run_command, write_file }
import ./helpers { mais_salon }
import ./old_book { OldBook }

const morning = """
  service Gel: 45 min, $40, full turn
  technician Linh: Gel
  technician Mai: Gel
  09:00 in Linh
  09:00 in Mai
  09:00 walk-in Ana: Gel
  09:50 walk-in Bea: Gel
  10:00 appointment Zoe: Gel, with Mai

  """

fn with_tool(scene: fn()) {
  scenarios.run(main, autostart: false, files: [("morning", morning)], scene)
}

test "a day is compared" with scenarios {
  with_tool(() => {
    expect run_command("morning") == CommandResult {
      stdout: """
        3 customers: 1 the same in both books, 1 in different hands, 1 only at a different time.

        TAKINGS

                   Old book  New book   Change
        Linh         $40.00    $80.00  +$40.00
        Mai          $80.00    $40.00  -$40.00
        The salon   $120.00   $120.00    $0.00

        WAITING

                                   Old book  New book
        Customers not served              0         0
        Appointments started late         1         0

        IN DIFFERENT HANDS

        #2 Bea, 09:50 walk-in, Gel
          Old book: Mai at 09:50, $40.00
          New book: Linh at 09:50, $40.00
          Why:      Upcoming appointment.
                    Starting at 09:50, Mai would finish at 10:35, and #3 Zoe is booked for 10:00.
          Takings:  Mai -$40.00, Linh +$40.00

        SAME TECHNICIAN, DIFFERENT TIME

        #3 Zoe, 10:00 appointment with Mai, Gel
          Old book: Mai at 10:35, $40.00
          New book: Mai at 10:00, $40.00
          Why:      Knock-on from #2 Bea.
                    At 10:00 Mai was free in the new book, but had that customer in the old.
          Takings:  no change

        """,
    }
  })
}

test "the sheet lists every customer, and the closing counts" with scenarios {
  with_tool(() => {
    write_file("day", morning + "10:10 walk-in Cy: Gel, waits 5 min")
    expect run_command("--sheet day") == CommandResult {
      stdout: """
        Customer  Came   For  Old book          New book
        #1 Ana    09:00  Gel  09:00-09:45 Linh  09:00-09:45 Linh
        #2 Bea    09:50  Gel  09:50-10:35 Mai   09:50-10:35 Linh
        #3 Zoe    10:00  Gel  10:35-11:20 Mai   10:00-10:45 Mai
        #4 Cy     10:10  Gel  10:10-10:55 Linh  not served

        Turns  Old book  New book
        Linh   2         2
        Mai    1         1

        """,
    }
  })
}

test "an empty day has nothing to explain" with scenarios {
  with_tool(() => {
    write_file("empty", "")
    result = run_command("empty")
    expect result.exit_code == 0 and result.stdout.starts_with("0 customers: 0 the same")
  })
}

test "a mistake in the day exits with 1, and a missing file with 2" with scenarios {
  with_tool(() => {
    write_file("typo", morning + "09:10 in Lihn")
    expect run_command("typo") == CommandResult {
      exit_code: 1,
      stderr: "whose-turn: line 9: no technician above is named 'Lihn'\n",
    }

    expect run_command("x")
      == CommandResult { exit_code: 2, stderr: "whose-turn: \"x\": no such file or folder\n" }
  })
}

test "a price with an exponent or a sign exits with 1" with scenarios {
  with_tool(() => {
    for price in ["$1e3", "$-0", "$+5"] {
      write_file(
        "day",
        """
          service Polish: 15 min, $12, half turn
          service Gel: 50 min, {price}, full turn
          technician Mai: Polish, Gel
          09:00 in Mai
          10:00 walk-in Ana: Gel
          """,
      )
      expect run_command("day") == CommandResult {
        exit_code: 1,
        stderr: "whose-turn: line 2: expected a price from $0 to $1000000, such as $12.50, "
          + "not '{price}'\n",
      }
    }
  })
}

test "a wrong option exits with 2" with scenarios {
  with_tool(() => {
    result = run_command("--shet morning")
    expect result.exit_code == 2 and result.stdout.is_empty() and result.stderr.contains("--shet")
  })
}

test "--protect takes whole minutes from 0 to 1440, and anything else exits with 2" with scenarios {
  with_tool(() => {
    for good in ["0", "1440"] {
      expect run_command("--protect {good} morning").exit_code == 0
    }

    for bad in [
      "1441", "-1", "1.5", "1e2", "0x10", "1_0", "10m", "ten", "99999999999999999999", "",
    ] {
      result = run_command("morning --protect {bad}")
      expect result.exit_code == 2 and result.stdout.is_empty()
      expect result.stderr.contains("--protect")
    }
  })
}

test "--last-call without --protect exits with 2" with scenarios {
  with_tool(() => {
    for options in ["--last-call", "--last-call --sheet"] {
      result = run_command("{options} morning")
      expect result.exit_code == 2 and result.stdout.is_empty()
      expect result.stderr.contains("--last-call needs --protect")
    }
  })
}

test "a punch that Python refuses exits with 1" with scenarios {
  with_tool(() => {
    write_file("twice", morning + "12:00 in Mai")
    expect run_command("twice") == CommandResult {
      exit_code: 1,
      stderr: "whose-turn: line 9: Mai can't clock in while working\n",
    }
  })
}

test "a wrong answer from Python exits with 4, and prints no report" with scenarios {
  OldBook.assign.answer_next("Nobody")
  with_tool(() => {
    expect run_command("morning") == CommandResult {
      exit_code: 4,
      stderr: "whose-turn: the old book is wrong: it gave Ana to 'Nobody', who can't take her\n",
    }
  })
}

// The tests of each rule use this to check all that the command prints for a day's file.
pub fn expect_printed(options: Str, day: Str, stdout: Str) {
  with_tool(() => {
    write_file("day", day)
    expect run_command("{options} day") == CommandResult { stdout }
  })
}

test "a request that neither book counted isn't a reason" with scenarios {
  day = """
    service Pedicure: 45 min, $38, full turn
    technician Mai: Pedicure
    technician Kim: Pedicure
    09:00 in Mai
    09:01 in Kim
    10:00 walk-in Ana: Pedicure
    11:45 walk-in Bea: Pedicure, asks for Mai, waits 10 min
    11:45 walk-in Cy: Pedicure, waits 10 min
    12:00 appointment Eve: Pedicure, with Mai
    12:00 appointment Fay: Pedicure, with Kim
    14:00 walk-in Dee: Pedicure
    """
  expect_printed("", day, """
    6 customers: 1 the same in both books, 3 in different hands, 2 only at a different time.

    TAKINGS

               Old book  New book   Change
    Mai         $152.00    $76.00  -$76.00
    Kim          $76.00    $76.00    $0.00
    The salon   $228.00   $152.00  -$76.00

    WAITING

                               Old book  New book
    Customers not served              0         2
    Appointments started late         2         0

    IN DIFFERENT HANDS

    #2 Bea, 11:45 walk-in asking for Mai, Pedicure
      Old book: Mai at 11:45, $38.00
      New book: left unserved at 11:55
      Why:      Upcoming appointment.
                Starting at 11:45, Mai would finish at 12:30, and #4 Eve is booked for 12:00.
      Takings:  Mai -$38.00, the salon -$38.00

    #3 Cy, 11:45 walk-in, Pedicure
      Old book: Kim at 11:45, $38.00
      New book: left unserved at 11:55
      Why:      Upcoming appointment.
                Starting at 11:45, Kim would finish at 12:30, and #5 Fay is booked for 12:00.
      Takings:  Kim -$38.00, the salon -$38.00

    #6 Dee, 14:00 walk-in, Pedicure
      Old book: Mai at 14:00, $38.00
      New book: Kim at 14:00, $38.00
      Why:      Turn counts at 14:00: earlier differences.
                Mai had 1 in the old book and 2 in the new.
                  +1 appointments
                Kim had 1 in the old book and 1 in the new.
                  +1 appointments
                  -1 earlier differences
                The old book's tie went to Mai, who clocked in first.
      Takings:  Mai -$38.00, Kim +$38.00

    SAME TECHNICIAN, DIFFERENT TIME

    #4 Eve, 12:00 appointment with Mai, Pedicure
      Old book: Mai at 12:30, $38.00
      New book: Mai at 12:00, $38.00
      Why:      Knock-on from #2 Bea.
                At 12:00 Mai was free in the new book, but had that customer in the old.
      Takings:  no change

    #5 Fay, 12:00 appointment with Kim, Pedicure
      Old book: Kim at 12:30, $38.00
      New book: Kim at 12:00, $38.00
      Why:      Knock-on from #3 Cy.
                At 12:00 Kim was free in the new book, but had that customer in the old.
      Takings:  no change

    """)
}

test "a change is only in the count of the technician who had it in the new book" with scenarios {
  day = """
    service Polish: 15 min, $12, half turn
    service Pedicure: 45 min, $38, full turn
    service Acrylic: 80 min, $65, full turn
    technician Mai: Polish, Pedicure, Acrylic
    technician Kim: Polish, Pedicure, Acrylic
    09:00 in Mai
    09:01 in Kim
    10:00 walk-in Ana: Polish
    10:20 walk-in Bea: Polish, changes to Pedicure after 5 min
    12:00 walk-in Cy: Pedicure
    """
  expect_printed("", day, """
    3 customers: 1 the same in both books, 2 in different hands, 0 only at a different time.

    TAKINGS

               Old book  New book  Change
    Mai          $50.00    $50.00   $0.00
    Kim          $38.00    $38.00   $0.00
    The salon    $88.00    $88.00   $0.00

    WAITING

                               Old book  New book
    Customers not served              0         0
    Appointments started late         0         0

    IN DIFFERENT HANDS

    #2 Bea, 10:20 walk-in, Polish
      Old book: Mai at 10:20, changed to Pedicure, $38.00
      New book: Kim at 10:20, changed to Pedicure, $38.00
      Why:      Turn counts at 10:20: half turns.
                Mai had 0 in the old book and ½ in the new.
                  +½ half turns
                Kim had 0 in the old book and 0 in the new.
                The old book's tie went to Mai, who clocked in first.
      Takings:  Mai -$38.00, Kim +$38.00

    #3 Cy, 12:00 walk-in, Pedicure
      Old book: Kim at 12:00, $38.00
      New book: Mai at 12:00, $38.00
      Why:      Turn counts at 12:00: changes in the chair, earlier differences.
                Kim had 0 in the old book and 1 in the new.
                  +½ changes in the chair
                  +½ earlier differences
                Mai had 1 in the old book and ½ in the new.
                  -½ earlier differences
      Takings:  Kim -$38.00, Mai +$38.00

    """)
}

test "a walk-in's moved break may end at the very minute of out, and an appointment's later"
    with scenarios {
  day = mais_salon(:acrylic) + """
    technician Kim: Polish, Pedicure, Acrylic
    technician Rosa: Pedicure
    09:00 in Mai
    09:01 in Kim
    09:02 in Rosa
    17:30 break Mai
    17:46 back Mai
    18:00 out Mai
    17:30 break Kim
    17:45 back Kim
    18:00 out Kim
    17:30 break Rosa
    17:45 back Rosa
    18:00 out Rosa
    17:00 walk-in Ana: Pedicure, waits 0 min
    17:05 appointment Eve: Pedicure, with Rosa
    """
  expect_printed("--sheet --protect 15", day, """
    Customer  Came   For       Old book          New book
    #1 Ana    17:00  Pedicure  17:00-17:45 Mai   17:00-17:45 Kim
    #2 Eve    17:05  Pedicure  17:05-17:50 Rosa  17:05-17:50 Rosa

    Turns  Old book  New book
    Mai    1         0
    Kim    0         1
    Rosa   0         1

    Breaks  Old book     New book
    Mai     17:30-17:46  17:30-17:46
    Kim     17:30-17:45  17:45-18:00
    Rosa    17:30-17:45  17:50-18:05

    """)
}
