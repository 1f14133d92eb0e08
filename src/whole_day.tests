// Plays generated days, and the Saturday, through the program and through the model.
import random
import ./day { Day, Minutes, Usd, clock }
import ./day_file
import ./helpers { last_calls, protect, staff }
import ./lost_time
import ./model { Job }
import ./model_report { Books }
import ./replay
import ./report
import ./salon { Salon }
import ./sheet
import ./takings
import ./time_off { Protection }

const saturday: [u8] = embed "../examples/saturday.txt"

// On a long day the counts grow and drift apart, and close stops make breaks push each other.
table DayKind            | hours: Int | stops_within: Int {
  short                  | 3          | 150
  long                   | 10         | 150
  close_stops            | 5          | 40
  short_with_close_stops | 3          | 40
}

// A busy day. Most times are multiples of five, so that ties and exact fits are common.
fn random_day(seed: u64, kind: DayKind = :short) -> Day {
  hours = kind.hours
  var rng = random.new(seed)
  opens = [0, 9 * 60, (24 - hours) * 60][rng.below(3)]
  var lines: List<Text> = [staff, "technician Kim: Polish, Acrylic", "technician Rosa: Polish, Gel"]
  for name in ["Linh", "Mai", "Kim", "Rosa"] {
    var time = opens + 5 * rng.below(6), word = "in"
    while time < opens + 60 * hours {
      lines.push("{clock(time)} {word} {name}")
      time += 5 * rng.below(if word is "in" | "back" { kind.stops_within / 5 } else { 8 })
      word = match word {
        "out" => "in"
        _ if rng.below(5) == 0 => "out"
        "break" => "back"
        else => "break"
      }
    }
  }

  for _ in 0..rng.below(8 * hours + 1) {
    time = opens + if rng.below(4) == 0 { rng.below(60 * hours) } else { 5 * rng.below(12 * hours) }
    lines.push("{clock(time)} {random_visit(edit rng)}")
  }

  day_file.parse(lines.join("\n"))
}

fn random_visit(edit rng: random.Rng) -> Text {
  services = ["Polish", "Polish", "Gel", "Acrylic"]
  service = services[rng.below(4)]
  other = if service == "Acrylic" { "Kim" } else { "Mai" }
  wanted = ["Linh", other][rng.below(2)]
  var text = match rng.below(7) {
    0 => "appointment Ana: {service}, with {wanted}"
    1 => "walk-in Ana: {service}, asks for {wanted}"
    else => "walk-in Ana: {service}"
  }

  if rng.below(3) > 0 { text.add(", waits {5 * rng.below(9)} min") }
  if rng.below(4) == 0 {
    text.add(", changes to {["Gel", "Acrylic"][rng.below(2)]} after 10 min")
    if rng.below(2) == 0 {
      text.add(", changes to Polish after {[12, 15, 30][rng.below(3)]} min")
    }
  } else if rng.below(8) == 0 {
    text.add(", changes to Polish after 5 min")
  }

  text
}

fn jobs_in(day: Day, salon: Salon) -> List<Job> {
  var jobs = List<Job>()
  for visit in 0..day.visits.size {
    seating = salon.seating(visit) else continue
    ticket = seating.ticket
    jobs.push(Job {
      visit,
      technician: seating.technician,
      start: ticket.start,
      end: ticket.end,
      service: ticket.service,
    })
  }

  jobs
}

fn check_against_model(day: Day, protection: Protection? = none) {
  played = replay.play(day, protection)
  old_book = model.play(day, :old_book)
  new_book = model.play(day, :new_book, protection?.leeway, protection?.gives_last_calls else false)
  expect jobs_in(day, played.old) == old_book.jobs.sorted_by(job => job.visit)
  expect jobs_in(day, played.new) == new_book.jobs.sorted_by(job => job.visit)

  turns = takings.turns(day, played)
  text = report.comparison(day, turns, lost_time.of_salon(day, played))
  books = Books { day, old: old_book, new: new_book }
  expect_same_paragraphs(text, books.comparison())
  expect_same_paragraphs(sheet.both_books(day, played), books.sheet())

  for turn in turns {
    differs = old_book.job(turn.visit) != new_book.job(turn.visit)
    expect text.contains("\n#{turn.visit + 1} ") == differs

    // A knock-on points to a turn that is itself explained, and that parted no later.
    parting = turn.parting else continue
    held = match parting.cause {
      :blocked_in_new(_, :busy(ticket)) => ticket
      :busy_in_old(seating) => seating.ticket
      else => continue
    }

    expect turns[held.visit].parting is some(earlier) and earlier.time <= parting.time
  }

  for id, technician in day.technicians {
    expect 2 * played.old_tallies[id].turns == old_book.halves(id)
    expect played.new.halves(id) == new_book.halves(id)
    expect takings.of_technician(turns, id)
      == takings.Takings { old: old_book.earned_by(id), new: new_book.earned_by(id) }
    expect printed_effects(text, technician.name) == new_book.earned_by(id) - old_book.earned_by(id)
  }
}

// The model doesn't line up its columns, so the spaces between words aren't compared.
fn expect_same_paragraphs(printed: Str, expected: [List<Text>]) {
  paragraphs = printed.split_text("\n\n").list()
  for index, paragraph in paragraphs {
    expect expected.get(index) == paragraph.lines().map(line => line.words().list().join(" "))
  }

  expect paragraphs.size == expected.size
}

// Adds up what the report's explanations say that one technician gained or lost.
fn printed_effects(text: Str, name: Str) -> Usd {
  var total: Usd = 0
  for line in text.lines() {
    effects = line.strip_prefix("  Takings:  ") else continue
    for effect in effects.split_text(", ") {
      amount = effect.strip_prefix("{name} ") else continue
      total += Usd.read(amount.replace("$", "").replace("+", "")) else panic("not an amount")
    }
  }

  total
}

test "the Saturday agrees with the model, whatever the options" {
  protection = each<Protection?>(
    none,
    protect(each<Minutes>(0, 10, 30, 1440)),
    last_calls(each<Minutes>(0, 10, 30)),
  )
  check_against_model(day_file.parse(saturday.utf8() else panic("it's text")), protection)
}

const leeways: List<Minutes> = [0, 4, 5, 15, 30, 60, 1440]

fn leeway(choice: u8) -> Minutes { leeways[Int(choice) % leeways.size] }

test "any day agrees with the model, whatever the options, and each difference is explained" (
  seed: u64,
  choice: u8,
  is_long: Bool,
) {
  set_time_limit(120s)
  trials: List<(DayKind, Protection?)> = [
    (:short, none),
    (:long, none),
    (if is_long { :long } else { :short }, protect(leeway(choice))),
    (:long, last_calls(leeway(choice))),
    (:close_stops, protect(60)),
    (:close_stops, last_calls(leeway(choice))),
  ]
  at = each(0..trials.size)
  (kind, protection) = trials[at]

  // Each trial gets days of its own, even where two are of the same kind.
  own_seed = seed *% u64(trials.size) +% u64(at)
  check_against_model(random_day(own_seed, kind), protection)
}

test "with only walk-ins and requests who don't change, nobody loses a minute of a break" (
  seed: u64,
  choice: u8,
  gives_last_calls: Bool,
) {
  set_time_limit(120s)
  drawn = random_day(seed, :short_with_close_stops)
  visits =
    drawn.visits.filter(visit => visit.kind is not :appointment(_) and visit.changes.is_empty())
  day = Day(drawn.technicians, drawn.punches, visits)
  played = replay.play(day, Protection { leeway: leeway(choice), gives_last_calls })
  expect lost_time.of_salon(day, played)?.new.break_minutes == 0
}

test "under the new book, only a change in the chair lets a walk-in delay an appointment" (
  seed: u64,
) {
  day = random_day(seed)
  jobs = jobs_in(day, replay.play(day).new)
  for job in jobs {
    visit = day.visits[job.visit]
    if visit.kind is :appointment(_) or not visit.changes.is_empty() { continue }
    for other in day.visits {
      if other.kind == :appointment(job.technician) {
        expect not job.start <= other.arrives < job.end
      }
    }
  }
}

test "in neither book is anyone given a customer on a break, or while clocked out" (seed: u64) {
  day = random_day(seed)
  played = replay.play(day)
  for job in jobs_in(day, played.old) + jobs_in(day, played.new) {
    punch =
      day.punches.last_where(each => each.technician == job.technician and each.time <= job.start)
    expect punch?.kind is some(:clock_in | :end_break)
  }
}

test "protecting time off leaves the old book as it was" (seed: u64, choice: u8) {
  set_time_limit(120s)
  day = random_day(seed)
  plain = replay.play(day)
  for gives_last_calls in [false, true] {
    protected = replay.play(day, Protection { leeway: leeway(choice), gives_last_calls })
    expect jobs_in(day, protected.old) == jobs_in(day, plain.old)
    expect protected.old_tallies == plain.old_tallies
  }
}

fn check_refused_or_compared(text: Str) {
  // The calls stay outside `expect`, which wouldn't let the `catch` see a punch that's refused.
  printed = {
    day = day_file.parse(text)
    report.comparison(day, takings.turns(day, replay.play(day)))
  } catch day_file.BadLine(bad) {
    expect 1 <= bad.line <= text.lines().size
    return
  }

  expect printed.contains("TAKINGS")
}

test "a damaged Saturday is refused by its line, or else compared" (position: u16, new_byte: u8?) {
  var bytes = copy saturday
  index = Int(position) % bytes.size
  if new_byte is some(byte) { bytes[index] = byte } else { _ = bytes.remove(index) }
  check_refused_or_compared(bytes.utf8_lossy())
}

test "a Saturday whose damage only the attendance sheet notices is refused by its line" {
  text = saturday.utf8_lossy().replace("19:00 out Kim", "9:00 out Kim")
  check_refused_or_compared(text)
  expect replay.play(day_file.parse(text)) fails day_file.BadLine { line: 37, .. }
}
