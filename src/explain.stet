// Puts one differing turn into words.
import ./causes { Parting }
import ./counts { Counts, Source }
import ./day { Day, Visit, clock }
import ./salon { Appointment, Obstacle, Seating }
import ./takings { Turn }
import ./time_off { Break }
import ./wording { customer, dollars, signed_dollars, signed_turn_count, span, turn_count }

table label(source: Source) -> Str {
  :half_turns            => "half turns"
  :requests              => "requests"
  :appointments          => "appointments"
  :passed_over_on_break  => "passed over on a break"
  :passed_over_for_skill => "passed over for a skill"
  :changes               => "changes in the chair"
  :earlier_differences   => "earlier differences"
}

pub fn turn(day: Day, turn: Turn, parting: Parting) -> Text {
  visit = day.visits[turn.visit]
  lines = [
    "{customer(day, turn.visit)}, {arrival(day, visit)}",
    "Old book: {outcome(day, visit, turn.old)}",
    "New book: {outcome(day, visit, turn.new, turn.is_last_call)}",
    "Why:      {why(day, visit, parting).join("\n            ")}",
    "Takings:  {effects(day, turn)}",
  ]
  lines.join("\n  ") + "\n"
}

fn arrival(day: Day, visit: Visit) -> Text {
  how = match visit.kind {
    :ordinary => "walk-in"
    :request(technician) => "walk-in asking for {day.name_of(technician)}"
    :appointment(technician) => "appointment with {day.name_of(technician)}"
  }

  "{clock(visit.arrives)} {how}, {visit.service.name}"
}

fn outcome(day: Day, visit: Visit, seating: Seating?, is_last_call: Bool = false) -> Text {
  seated = seating else {
    return if visit.patience is none {
      "never seated"
    } else {
      "left unserved at {clock(visit.leaves())}"
    }
  }

  technician = day.technicians[seated.technician]
  service = seated.ticket.service
  var text = "{technician.name} at {clock(seated.ticket.start)}"
  if is_last_call { text.add(" (last call)") }
  if service != visit.service { text.add(", changed to {service.name}") }
  text.add(", {dollars(service.price)}")
  for change in visit.changes {
    if not technician.does(change.service) { text.add(" (doesn't do {change.service.name})") }
  }

  text
}

fn why(day: Day, visit: Visit, parting: Parting) -> List<Text> {
  now = clock(parting.time)
  end = clock(parting.time + visit.service.minutes)
  match parting.cause {
    :blocked_in_new(technician, obstacle) => obstacle_lines(day, now, end, technician, obstacle)
    :busy_in_old(seating) => knock_on(day, now, seating, free_in: "new", busy_in: "old")
    :counts(old_pick, new_pick) => count_lines(day, now, old_pick, new_pick)
  }
}

fn obstacle_lines(
  day: Day,
  now: Str,
  end: Str,
  technician: Size,
  obstacle: Obstacle,
) -> List<Text> {
  name = day.name_of(technician)
  (heading, forecast, limit) = match obstacle {
    :busy(ticket) =>
      return knock_on(day, now, Seating { technician, ticket }, free_in: "old", busy_in: "new")
    :on_break(rest) => return moved_break(now, name, rest)
    :would_be_late(next) => ("Upcoming appointment.", "finish at {end}", booking(day, next))
    :would_overrun(stop) => (
      if stop.kind is :end_of_shift { "End of shift." } else { "Upcoming break." },
      "finish at {end}",
      "stops at {clock(stop.time)}",
    )
    :would_be_back_late(back, next) =>
      ("Break before an appointment.", "be back at {clock(back)}", booking(day, next))
    :would_be_back_after_out(back, out) =>
      ("Break before the end of a shift.", "be back at {clock(back)}", "clocks out at {clock(out)}")
  }

  [heading, "Starting at {now}, {name} would {forecast}, and {limit}."]
}

fn booking(day: Day, appointment: Appointment) -> Text {
  "{customer(day, appointment.visit)} is booked for {clock(appointment.time)}"
}

fn moved_break(now: Str, name: Str, rest: Break) -> List<Text> {
  [
    "Moved break.",
    "At {now} {name} was on her {clock(rest.due)} break, moved to {span(rest.start, rest.end())}.",
  ]
}

fn knock_on(day: Day, now: Str, seating: Seating, free_in: Str, busy_in: Str) -> List<Text> {
  [
    "Knock-on from {customer(day, seating.ticket.visit)}.",
    "At {now} {day.name_of(seating.technician)} was free in the {free_in} book, but had that "
      + "customer in the {busy_in}.",
  ]
}

fn count_lines(day: Day, now: Str, old_pick: Counts, new_pick: Counts) -> List<Text> {
  sources = counts.deciding_sources(old_pick, new_pick).map(source => label(source))
  var lines: List<Text> = ["Turn counts at {now}: {sources.join(", ")}."]
  lines.append(breakdown(day, old_pick))
  lines.append(breakdown(day, new_pick))
  if old_pick.old == new_pick.old { lines.push(tie_line(day, "old", old_pick.technician)) }
  if old_pick.new == new_pick.new { lines.push(tie_line(day, "new", new_pick.technician)) }
  lines
}

fn breakdown(day: Day, counts: Counts) -> List<Text> {
  var lines: List<Text> = [
    "{day.name_of(counts.technician)} had {turn_count(counts.old)} in the old book and "
      + "{turn_count(counts.new)} in the new.",
  ]
  for gap in counts.gaps {
    lines.push("  {signed_turn_count(gap.halves)} {label(gap.source)}")
  }

  lines
}

fn tie_line(day: Day, book: Str, winner: Size) -> Text {
  "The {book} book's tie went to {day.name_of(winner)}, who clocked in first."
}

fn effects(day: Day, turn: Turn) -> Text {
  amounts = turn.effects()
  if amounts.is_empty() { return "no change" }

  var parts = amounts.map(each => "{day.name_of(each.technician)} {signed_dollars(each.amount)}")
  total = amounts.sum(each => each.amount)
  if total != 0 { parts.push("the salon {signed_dollars(total)}") }
  parts.join(", ")
}
