import ./helpers { explained, protect }

test "a turn that the counts decided shows both technicians' counts" {
  expect explained(1, [
    "09:00 walk-in Ana: Polish",
    "10:00 walk-in Bea: Gel, changes to Acrylic after 5 min",
  ]) == """
    #2 Bea, 10:00 walk-in, Gel
      Old book: Linh at 10:00, changed to Acrylic, $60.00
      New book: Mai at 10:00, $40.00 (doesn't do Acrylic)
      Why:      Turn counts at 10:00: half turns.
                Linh had 0 in the old book and ½ in the new.
                  +½ half turns
                Mai had 0 in the old book and 0 in the new.
                The old book's tie went to Linh, who clocked in first.
      Takings:  Linh -$60.00, Mai +$40.00, the salon -$20.00

    """
}

test "a customer who is lost to an appointment, and the appointment that she delayed" {
  events = [
    "10:50 walk-in Ana: Gel, asks for Linh, waits 10 min",
    "11:00 appointment Zoe: Gel, with Linh",
  ]
  expect explained(0, events) == """
    #1 Ana, 10:50 walk-in asking for Linh, Gel
      Old book: Linh at 10:50, $40.00
      New book: left unserved at 11:00
      Why:      Upcoming appointment.
                Starting at 10:50, Linh would finish at 11:35, and #2 Zoe is booked for 11:00.
      Takings:  Linh -$40.00, the salon -$40.00

    """
  expect explained(1, events) == """
    #2 Zoe, 11:00 appointment with Linh, Gel
      Old book: Linh at 11:35, $40.00
      New book: Linh at 11:00, $40.00
      Why:      Knock-on from #1 Ana.
                At 11:00 Linh was free in the new book, but had that customer in the old.
      Takings:  no change

    """
}

test "a tie in the new book is credited to the new book's pick" {
  expect explained(2, [
    "09:00 walk-in Ana: Gel",
    "09:00 walk-in Bea: Gel, asks for Mai",
    "10:00 walk-in Cy: Gel",
  ]) == """
    #3 Cy, 10:00 walk-in, Gel
      Old book: Mai at 10:00, $40.00
      New book: Linh at 10:00, $40.00
      Why:      Turn counts at 10:00: requests.
                Mai had 0 in the old book and 1 in the new.
                  +1 requests
                Linh had 1 in the old book and 1 in the new.
                The new book's tie went to Linh, who clocked in first.
      Takings:  Mai -$40.00, Linh +$40.00

    """
}

test "a turn on which the salon gains says so" {
  expect explained(1, [
    "10:50 walk-in Ana: Acrylic, waits 0 min",
    "11:00 appointment Zoe: Gel, with Linh, waits 10 min",
  ]) == """
    #2 Zoe, 11:00 appointment with Linh, Gel
      Old book: left unserved at 11:10
      New book: Linh at 11:00, $40.00
      Why:      Knock-on from #1 Ana.
                At 11:00 Linh was free in the new book, but had that customer in the old.
      Takings:  Linh +$40.00, the salon +$40.00

    """
}

test "a customer who never gives up is never seated, whatever she came as" {
  visit =
    each("walk-in Cy: Acrylic", "walk-in Cy: Gel, asks for Linh", "appointment Cy: Gel, with Linh")
  text = explained(2, [
    "09:00 walk-in Ana: Polish",
    "09:20 walk-in Bea: Polish, changes to Gel after 5 min",
    "09:35 {visit}",
    "09:40 out Linh",
  ])
  expect text.contains("Old book: never seated\n  New book: Linh at 09:35")
}

test "the upcoming appointment is her next one" {
  text = explained(0, [
    "10:50 walk-in Ana: Acrylic",
    "11:00 appointment Yan: Polish, with Linh",
    "11:30 appointment Zoe: Polish, with Linh",
  ])
  expect text.contains("Linh would finish at 12:05, and #2 Yan is booked for 11:00.")
}

test "a change is mentioned even if the price stays, and so is each one that's refused" {
  text = explained(1, [
    "service Dip: 45 min, $40, full turn",
    "technician Kim: Polish, Gel, Dip",
    "08:00 in Kim",
    "09:00 walk-in Ana: Polish",
    "10:00 walk-in Bea: Gel, changes to Dip after 5 min, changes to Acrylic after 10 min",
  ])
  expect text.contains("Old book: Kim at 10:00, changed to Dip, $40.00 (doesn't do Acrylic)\n")
  expect text.contains("New book: Linh at 10:00, changed to Acrylic, $60.00 (doesn't do Dip)\n")
}

test "of the reasons why the old book's pick couldn't be used, the first is given" {
  // Each event stands in Linh's way, and so do all of those after it.
  obstacles = [
    ("Moved break.", "10:20 break Linh\n10:55 back Linh"),
    ("Upcoming appointment.", "11:40 appointment Yan: Polish, with Linh"),
    ("End of shift.", "11:10 out Linh\n11:10 in Linh"),
    ("Upcoming break.", "11:20 break Linh\n11:35 back Linh"),
    ("Break before an appointment.", "11:50 appointment Zoe: Gel, with Linh"),
    ("Break before the end of a shift.", "11:40 break Linh\n11:50 back Linh\n11:52 out Linh"),
  ]
  first = each(0..obstacles.size)
  events = [
    "10:00 appointment Xia: Gel, with Linh",
    "11:00 walk-in Ana: Gel, asks for Linh",
    obstacles[first..].map(((_, event)) => event).join("\n"),
  ]
  expect explained(1, events, protect(5)).contains("Why:      {obstacles[first].0}\n")
}
