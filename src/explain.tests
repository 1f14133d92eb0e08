import ./helpers { opening_with }
import ./replay
import ./takings

fn explained(visit_id: Size, events: [Str]) -> Text {
  day = opening_with(events)
  differing = takings.turns(day, replay.play(day))[visit_id]
  turn(day, differing, differing.parting else panic("the books agree"))
}

test "a turn that the counts decided shows both technicians' counts" {
  expect explained(1, [
    "09:00 walk-in Ana: Polish",
    "10:00 walk-in Bea: Gel, changes to Acrylic after 5 min",
  ]) == """
    #2 Bea, 10:00 walk-in, Gel
      Old book: Linh at 10:00, changed to Acrylic, $60.00
      New book: Mai at 10:00, $40.00 (doesn't do Acrylic)
      Why:      Turn counts at 10:00: half turns.
                Linh had 0 in the old book and ½ in the new.
                  +½ half turns
                Mai had 0 in the old book and 0 in the new.
                The old book's tie went to Linh, who clocked in first.
      Takings:  Linh -$60.00, Mai +$40.00, the salon -$20.00

    """
}

test "a customer who is lost to an appointment, and the appointment that she delayed" {
  events = [
    "10:50 walk-in Ana: Gel, asks for Linh, waits 10 min",
    "11:00 appointment Zoe: Gel, with Linh",
  ]
  expect explained(0, events) == """
    #1 Ana, 10:50 walk-in asking for Linh, Gel
      Old book: Linh at 10:50, $40.00
      New book: left unserved at 11:00
      Why:      Upcoming appointment.
                Starting at 10:50, Linh would finish at 11:35, and #2 Zoe is booked for 11:00.
      Takings:  Linh -$40.00, the salon -$40.00

    """
  expect explained(1, events) == """
    #2 Zoe, 11:00 appointment with Linh, Gel
      Old book: Linh at 11:35, $40.00
      New book: Linh at 11:00, $40.00
      Why:      Knock-on from #1 Ana.
                At 11:00 Linh was free in the new book, but had that customer in the old.
      Takings:  no change

    """
}
