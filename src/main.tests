// The command's options and exit codes. These tests run the real main on a simulated machine.
import server/scenarios { CommandResult, run_command, write_file }
import ./helpers { mais_salon }
import ./old_book { OldBook }

const morning = """
  service Gel: 45 min, $40, full turn
  technician Linh: Gel
  technician Mai: Gel
  09:00 in Linh
  09:00 in Mai
  09:00 walk-in Ana: Gel
  09:50 walk-in Bea: Gel
  10:00 appointment Zoe: Gel, with Mai

  """

fn with_tool(scene: fn()) {
  scenarios.run(main, autostart: false, files: [("morning", morning)], scene)
}

// The tests of each rule use this to check all that the command prints for a day's file.
pub fn expect_printed(options: Str, day: Str, stdout: Str) {
  with_tool(() => {
    write_file("day", day)
    expect run_command("{options} day") == CommandResult { stdout }
  })
}

test "a day is compared" with scenarios {
  with_tool(() => {
    expect run_command("morning") == CommandResult {
      stdout: """
        3 customers: 1 the same in both books, 1 in different hands, 1 only at a different time.

        TAKINGS

                   Old book  New book   Change
        Linh         $40.00    $80.00  +$40.00
        Mai          $80.00    $40.00  -$40.00
        The salon   $120.00   $120.00    $0.00

        WAITING

                                   Old book  New book
        Customers not served              0         0
        Appointments started late         1         0

        IN DIFFERENT HANDS

        #2 Bea, 09:50 walk-in, Gel
          Old book: Mai at 09:50, $40.00
          New book: Linh at 09:50, $40.00
          Why:      Upcoming appointment.
                    Starting at 09:50, Mai would finish at 10:35, and #3 Zoe is booked for 10:00.
          Takings:  Mai -$40.00, Linh +$40.00

        SAME TECHNICIAN, DIFFERENT TIME

        #3 Zoe, 10:00 appointment with Mai, Gel
          Old book: Mai at 10:35, $40.00
          New book: Mai at 10:00, $40.00
          Why:      Knock-on from #2 Bea.
                    At 10:00 Mai was free in the new book, but had that customer in the old.
          Takings:  no change

        """,
    }
  })
}

test "the sheet lists every customer, and the closing counts" with scenarios {
  with_tool(() => {
    write_file("day", morning + "10:10 walk-in Cy: Gel, waits 5 min")
    expect run_command("--sheet day") == CommandResult {
      stdout: """
        Customer  Came   For  Old book          New book
        #1 Ana    09:00  Gel  09:00-09:45 Linh  09:00-09:45 Linh
        #2 Bea    09:50  Gel  09:50-10:35 Mai   09:50-10:35 Linh
        #3 Zoe    10:00  Gel  10:35-11:20 Mai   10:00-10:45 Mai
        #4 Cy     10:10  Gel  10:10-10:55 Linh  not served

        Turns  Old book  New book
        Linh   2         2
        Mai    1         1

        """,
    }
  })
}

test "a day that was typed in a hurry is played as written, slips and all" with scenarios {
  day = "# Typed in a hurry.\n" + mais_salon(:acrylic) + """
    technician Kim: Polish, Pedicure

    13:00 walk-in Mrs   Park: pedicure, waits 45 min
    13:00 walk-in Mrs   Park: pedicure, waits 45 min
    1:50 walk-in Priya: POLISH, waits 20 min
    9:00 in kim
    9:00 in MAI
    10:00 walk-in Ana: Polish
    12:00 break Mai
    18:00 out Mai

    """
  expect_printed("--sheet", day.replace("\n", "\r\n"), """
    Customer     Came   For       Old book         New book
    #1 Priya     01:50  Polish    not served       not served
    #2 Ana       10:00  Polish    10:00-10:15 Kim  10:00-10:15 Kim
    #3 Mrs Park  13:00  Pedicure  13:00-13:45 Kim  13:00-13:45 Kim
    #4 Mrs Park  13:00  Pedicure  13:45-14:30 Kim  13:45-14:30 Kim

    Turns  Old book  New book
    Mai    1         0
    Kim    2         2½

    """)
}

test "an empty day has nothing to explain" with scenarios {
  with_tool(() => {
    write_file("empty", "")
    result = run_command("empty")
    expect result.exit_code == 0 and result.stdout.starts_with("0 customers: 0 the same")
  })
}

test "a mistake in the day exits with 1, and a missing file with 2" with scenarios {
  with_tool(() => {
    write_file("typo", morning + "09:10 in Lihn")
    expect run_command("typo") == CommandResult {
      exit_code: 1,
      stderr: "whose-turn: line 9: no technician above is named 'Lihn'\n",
    }

    expect run_command("x")
      == CommandResult { exit_code: 2, stderr: "whose-turn: \"x\": no such file or folder\n" }
  })
}

test "a price with an exponent or a sign exits with 1" with scenarios {
  with_tool(() => {
    for price in ["$1e3", "$-0", "$+5"] {
      write_file(
        "day",
        """
          service Polish: 15 min, $12, half turn
          service Gel: 50 min, {price}, full turn
          technician Mai: Polish, Gel
          09:00 in Mai
          10:00 walk-in Ana: Gel
          """,
      )
      expect run_command("day") == CommandResult {
        exit_code: 1,
        stderr: "whose-turn: line 2: expected a price from $0 to $1000000, such as $12.50, "
          + "not '{price}'\n",
      }
    }
  })
}

test "a wrong option exits with 2" with scenarios {
  with_tool(() => {
    result = run_command("--shet morning")
    expect result.exit_code == 2 and result.stdout.is_empty() and result.stderr.contains("--shet")
  })
}

test "--protect takes whole minutes from 0 to 1440, and anything else exits with 2" with scenarios {
  with_tool(() => {
    for good in ["0", "1440"] {
      expect run_command("--protect {good} morning").exit_code == 0
    }

    for bad in [
      "1441", "-1", "1.5", "1e2", "0x10", "1_0", "10m", "ten", "99999999999999999999", "",
    ] {
      result = run_command("morning --protect {bad}")
      expect result.exit_code == 2 and result.stdout.is_empty()
      expect result.stderr.contains("--protect")
    }
  })
}

test "--last-call without --protect exits with 2" with scenarios {
  with_tool(() => {
    for options in ["--last-call", "--last-call --sheet"] {
      result = run_command("{options} morning")
      expect result.exit_code == 2 and result.stdout.is_empty()
      expect result.stderr.contains("--last-call needs --protect")
    }
  })
}

test "a punch that Python refuses exits with 1" with scenarios {
  with_tool(() => {
    write_file("twice", morning + "12:00 in Mai")
    expect run_command("twice") == CommandResult {
      exit_code: 1,
      stderr: "whose-turn: line 9: Mai can't clock in while working\n",
    }
  })
}

test "a back with no break exits with 1, and the wrong day's name with 2" with scenarios {
  day = mais_salon(:acrylic) + "technician Kim: Polish, Pedicure\n09:00 in Mai\n09:01 in Kim\n"
  with_tool(() => {
    write_file("day.txt", day + "10:00 walk-in Ana: Polish\n12:30 back Kim\n")
    expect run_command("day.txt") == CommandResult {
      exit_code: 1,
      stderr: "whose-turn: line 9: Kim can't end a break while working\n",
    }

    expect run_command("sunday.txt") == CommandResult {
      exit_code: 2,
      stderr: "whose-turn: \"sunday.txt\": no such file or folder\n",
    }
  })
}

test "a wrong answer from Python exits with 4, and prints no report" with scenarios {
  OldBook.assign.answer_next("Nobody")
  with_tool(() => {
    expect run_command("morning") == CommandResult {
      exit_code: 4,
      stderr: "whose-turn: the old book is wrong: it gave Ana to 'Nobody', who can't take her\n",
    }
  })
}
