// What a true report says, as paragraphs of lines. It looks up each fact in the two models'
// finished days, where the program notes them as it goes. It calls nothing of the program's.
import ./day { Day, Usd }
import ./model { Job, Model }

pub data Books { day: Day, old: Model, new: Model }

pub fn Books.comparison(self) -> List<List<Text>> {
  var moved = List<Int>(), retimed = List<Int>()
  for id in 0..@day.visits.size {
    if @old.job(id)?.technician != @new.job(id)?.technician {
      moved.push(id)
    } else if @old.job(id) != @new.job(id) {
      retimed.push(id)
    }
  }

  customers = @day.visits.size
  summary = "{customers} customer{if customers == 1 { "" } else { "s" }}: "
    + "{customers - moved.size - retimed.size} the same in both books, "
    + "{moved.size} in different hands, {retimed.size} only at a different time."
  var paragraphs: List<List<Text>> = [[summary], ["TAKINGS"], @takings(), ["WAITING"], @waiting()]
  if @new.protect is not none {
    paragraphs.push(["TIME OFF"])
    paragraphs.push(@time_off())
  }

  if not moved.is_empty() { paragraphs.push(["IN DIFFERENT HANDS"]) }
  for id in moved { paragraphs.push(@explanation(id)) }
  if not retimed.is_empty() { paragraphs.push(["SAME TECHNICIAN, DIFFERENT TIME"]) }
  for id in retimed { paragraphs.push(@explanation(id)) }
  paragraphs
}

pub fn Books.sheet(self) -> List<List<Text>> {
  var customers: List<Text> = ["Customer Came For Old book New book"]
  for id, visit in @day.visits {
    cells = [@old.job(id), @new.job(id)].map(each => {
      job = each else return "not served"
      "{time(job.start)}-{time(job.end)} {@name(job.technician)}"
    })

    customers.push("{@customer(id)} {time(visit.arrives)} {visit.service.name} {cells.join(" ")}")
  }

  var counts: List<Text> = ["Turns Old book New book"]
  for id, technician in @day.technicians {
    counts.push("{technician.name} {turns(@old.halves(id))} {turns(@new.halves(id))}")
  }

  if @new.protect is none { return [customers, counts] }

  var breaks: List<Text> = ["Breaks Old book New book"]
  for at, punch in @day.punches {
    cells = (@old.rests + @new.rests)
      .filter(rest => rest.punch == at)
      .map(rest => "{time(rest.start)}-{time(rest.end)}")
    if not cells.is_empty() { breaks.push("{@name(punch.technician)} {cells.join(" ")}") }
  }

  [customers, counts, breaks]
}

fn Books.takings(self) -> List<Text> {
  var rows: List<Text> = ["Old book New book Change"]
  for id, technician in @day.technicians {
    rows.push(takings_row(technician.name, @old.earned_by(id), @new.earned_by(id)))
  }

  rows.push(takings_row("The salon", paid(@old.jobs), paid(@new.jobs)))
  rows
}

fn takings_row(name: Str, was: Usd, now: Usd) -> Text {
  "{name} {money(was)} {money(now)} {gain(now - was)}"
}

fn paid(jobs: [Job]) -> Usd { jobs.sum(job => job.service.price) }

fn Books.waiting(self) -> List<Text> {
  customers = @day.visits.size
  [
    "Old book New book",
    "Customers not served {customers - @old.jobs.size} {customers - @new.jobs.size}",
    "Appointments started late {late_starts(@old)} {late_starts(@new)}",
  ]
}

fn late_starts(book: Model) -> Int {
  book.jobs.count(job => {
    visit = book.day.visits[job.visit]
    visit.kind is :appointment(_) and job.start != visit.arrives
  })
}

fn Books.time_off(self) -> List<Text> {
  (old_lost, old_late) = lost_and_late(@old)
  (new_lost, new_late) = lost_and_late(@new)
  [
    "Old book New book",
    "Break minutes lost {old_lost} {new_lost}",
    "Minutes kept late {old_late} {new_late}",
  ]
}

fn lost_and_late(book: Model) -> (Int, Int) {
  var lost = 0, late = 0
  for id in 0..book.day.technicians.size {
    hers = book.day.punches.filter(punch => punch.technician == id)
    var is_out = true
    for now in 0..3 * 24 * 60 {
      for punch in hers {
        if punch.time == now { is_out = punch.kind is :clock_out }
      }

      is_busy = book.has_customer(id, now)
      if book.rest_at(id, now) is not none and (is_busy or is_out) { lost += 1 }
      if is_busy and is_out { late += 1 }
    }
  }

  (lost, late)
}

fn Books.explanation(self, id: Int) -> List<Text> {
  visit = @day.visits[id]
  how = match visit.kind {
    :ordinary => "walk-in"
    :request(wanted) => "walk-in asking for {@name(wanted)}"
    :appointment(booked) => "appointment with {@name(booked)}"
  }

  var lines: List<Text> = [
    "{@customer(id)}, {time(visit.arrives)} {how}, {visit.service.name}",
    "Old book: {@outcome(id, @old)}",
    "New book: {@outcome(id, @new)}",
  ]
  lines.append(@why(id))
  lines.push("Takings: {@effects(id)}")
  lines
}

fn Books.outcome(self, id: Int, book: Model) -> Text {
  visit = @day.visits[id]
  job = book.job(id) else {
    patience = visit.patience else return "never seated"
    return "left unserved at {time(min(visit.arrives + patience, 23 * 60 + 59))}"
  }

  mark = if book.last_calls.has((id, job.start)) { " (last call)" } else { "" }
  changed = if job.service == visit.service { "" } else { ", changed to {job.service.name}" }
  refusals = visit.changes
    .filter(change => not @day.technicians[job.technician].skills.has(change.service.name))
    .map(change => " (doesn't do {change.service.name})")
  "{@name(job.technician)} at {time(job.start)}{mark}{changed}, {money(job.service.price)}"
    + refusals.join("")
}

fn Books.effects(self, id: Int) -> Text {
  lost = @old.jobs.filter(job => job.visit == id)
  won = @new.jobs.filter(job => job.visit == id)
  if lost.map(job => job.technician) == won.map(job => job.technician) { return "no change" }

  var parts = lost.map(job => "{@name(job.technician)} {gain(-job.service.price)}")
  for job in won {
    parts.push("{@name(job.technician)} {gain(job.service.price)}")
  }

  if paid(won) != paid(lost) { parts.push("the salon {gain(paid(won) - paid(lost))}") }
  parts.join(", ")
}

// The books part when the first of them seats her.
fn Books.why(self, id: Int) -> List<Text> {
  now = (@old.jobs + @new.jobs).filter(job => job.visit == id).map(job => job.start).min()
    else panic("one of the books seated her")
  then = Books { day: @day, old: @old.when_offered(id, now), new: @new.when_offered(id, now) }
  old_pick = pick(@old, id, now)
  new_pick = pick(@new, id, now)

  if old_pick is some(technician) {
    if in_chair(then.new, technician, now) is some(job) { return @knock_on(job, now, "old", "new") }

    if then.new.rest_at(technician, now) is some(rest) {
      return [
        "Why: Moved break.",
        "At {time(now)} {@name(technician)} was on her {time(@day.punches[rest.punch].time)} break, "
          + "moved to {time(rest.start)}-{time(rest.end)}.",
      ]
    }

    end = now + @day.visits[id].service.minutes
    if then.new.appointment_before(technician, end, now) is some(next) {
      return [
        "Why: Upcoming appointment.",
        "Starting at {time(now)}, {@name(technician)} would finish at {time(end)}, "
          + "and {@customer(next)} is booked for {time(@day.visits[next].arrives)}.",
      ]
    }

    if then.new.stop_in_the_way(technician, id, now) is some(punch) {
      return [
        if punch.kind is :start_break { "Why: Upcoming break." } else { "Why: End of shift." },
        "Starting at {time(now)}, {@name(technician)} would finish at {time(end)}, "
          + "and stops at {time(punch.time)}.",
      ]
    }

    if then.new.back_from_moved_break(technician, id, now) is some(back)
        and then.new.appointment_before(technician, back, now) is some(next) {
      return [
        "Why: Break before an appointment.",
        "Starting at {time(now)}, {@name(technician)} would be back at {time(back)}, "
          + "and {@customer(next)} is booked for {time(@day.visits[next].arrives)}.",
      ]
    }

    if then.new.back_from_moved_break(technician, id, now) is some(back)
        and then.new.out_before(technician, back, now) is some(out) {
      return [
        "Why: Break before the end of a shift.",
        "Starting at {time(now)}, {@name(technician)} would be back at {time(back)}, "
          + "and clocks out at {time(out)}.",
      ]
    }
  }

  winner = new_pick else panic("the new book could have used the old book's pick")
  if in_chair(then.old, winner, now) is some(job) { return @knock_on(job, now, "new", "old") }
  then.by_counts(now, old_pick else panic("the old book could have used the new's pick"), winner)
}

fn pick(book: Model, id: Int, now: Int) -> Int? {
  book.jobs.first_where(job => job.visit == id and job.start == now)?.technician
}

fn in_chair(book: Model, technician: Int, now: Int) -> Job? {
  book.jobs.first_where(job => job.technician == technician and job.start <= now < job.end)
}

fn Books.knock_on(self, job: Job, now: Int, free_in: Str, busy_in: Str) -> List<Text> {
  [
    "Why: Knock-on from {@customer(job.visit)}.",
    "At {time(now)} {@name(job.technician)} was free in the {free_in} book, "
      + "but had that customer in the {busy_in}.",
  ]
}

fn Books.by_counts(self, now: Int, old_pick: Int, new_pick: Int) -> List<Text> {
  var deciders = List<Text>()
  for index, (label, halves) in @gaps(old_pick) {
    if halves > @gaps(new_pick)[index].1 { deciders.push(label) }
  }

  var lines: List<Text> = ["Why: Turn counts at {time(now)}: {deciders.join(", ")}."]
  for each in [old_pick, new_pick] {
    lines.push(
      "{@name(each)} had {turns(@old.halves(each))} in the old book "
        + "and {turns(@new.halves(each))} in the new."
    )
    for (label, halves) in @gaps(each) {
      if halves > 0 { lines.push("+{turns(halves)} {label}") }
      if halves < 0 { lines.push("-{turns(-halves)} {label}") }
    }
  }

  // The name comes from the punches, and not from either pick.
  earliest = @day.punches.first_where(punch => [old_pick, new_pick].has(punch.technician))
    else panic("both have clocked in")
  tie = "tie went to {@name(earliest.technician)}, who clocked in first."
  if @old.halves(old_pick) == @old.halves(new_pick) { lines.push("The old book's {tie}") }
  if @new.halves(old_pick) == @new.halves(new_pick) { lines.push("The new book's {tie}") }
  lines
}

// How many more halves the new book counts for her than the old, for each reason.
fn Books.gaps(self, technician: Int) -> List<(Text, Int)> {
  hers = @new.jobs.filter(job => job.technician == technician)
  walk_ins = hers.filter(job => @day.visits[job.visit].kind is :ordinary)
  came_for = walk_ins.sum(job => @day.visits[job.visit].service.worth.halves)
  as_written = @old.jobs
    .filter(job => job.technician == technician and @day.visits[job.visit].kind is :ordinary)
    .sum(job => @day.visits[job.visit].service.worth.halves)
  missed = @old.missed.filter(miss => miss.technician == technician)
  [
    ("half turns", as_written % 2),
    ("requests", worth(hers.filter(job => @day.visits[job.visit].kind is :request(_)))),
    ("appointments", worth(hers.filter(job => @day.visits[job.visit].kind is :appointment(_)))),
    ("passed over on a break", -2 * missed.count(miss => miss.on_break)),
    ("passed over for a skill", -2 * missed.count(miss => not miss.on_break)),
    ("changes in the chair", worth(walk_ins) - came_for),
    ("earlier differences", came_for - as_written),
  ]
}

fn worth(jobs: [Job]) -> Int { jobs.sum(job => job.service.worth.halves) }

fn Books.name(self, technician: Int) -> Str { @day.technicians[technician].name }

fn Books.customer(self, id: Int) -> Text { "#{id + 1} {@day.visits[id].customer}" }

fn time(minute: Int) -> Text { "{(minute / 60).zero_pad(2)}:{(minute % 60).zero_pad(2)}" }

fn turns(halves: Int) -> Text {
  if halves % 2 == 0 { "{halves / 2}" } else if halves == 1 { "½" } else { "{halves / 2}½" }
}

fn money(amount: Usd) -> Text { "${amount.text().with_commas()}" }

fn gain(amount: Usd) -> Text {
  if amount > 0 { "+{money(amount)}" } else if amount < 0 { "-{money(-amount)}" } else { "$0.00" }
}
