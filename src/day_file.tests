import random
import ./day { clock }

const saturday: [u8] = embed "../examples/saturday.txt"

const heading = """
  service Gel: 45 min, $40, full turn
  service Polish change: 15 min, $12.50, half turn
  technician Linh: Gel, Polish change
  technician Thảo: Polish change

  """

// Returns the message for a line that comes after the heading.
fn complaint(line: Str) -> Text {
  _ = parse(heading + line) catch e {
    expect e.line == 5
    return e.message
  }

  "accepted"
}

test "a day is read, and put in order of time" {
  day = parse(
    heading + """
      # The afternoon was written down first.
      13:00 walk-in Mrs Park: polish   change, waits 20 min
      17:00 out THẢO

      9:00\tin Thảo
      09:05 walk-in Bea: Gel
      09:05 walk-in Ana: Gel
      """
  )

  expect day.technicians[1] == Technician { name: "Thảo", skills: ["Polish change"] }
  expect day.punches == [
    Punch { time: 540, technician: 1, kind: :clock_in, line: 9 },
    Punch { time: 1020, technician: 1, kind: :clock_out, line: 7 },
  ]
  expect day.visits.map(visit => visit.customer) == ["Bea", "Ana", "Mrs Park"]
  expect day.visits[2] == Visit {
    customer: "Mrs Park",
    arrives: 780,
    service: Service { name: "Polish change", minutes: 15, price: 12.50, worth: :half_turn },
    patience: 20,
  }
}

test "the Turkish dotted and dotless i don't match the plain one" {
  (name, typed) = each(("İpek", "ipek"), ("Işıl", "IŞIL"))
  staff = heading + "technician {name}: Gel\n"
  expect parse(staff + "09:00 in {name}").punches.size == 1
  expect parse(staff + "09:00 in {typed}") fails BadLine { line: 6, .. }
}

test "a repeated line is a second customer, and 1:50 is at night" {
  day = parse(heading + "1:50 walk-in Ana: Gel\n".repeat(2))
  expect day.visits.map(visit => clock(visit.arrives)) == ["01:50", "01:50"]
}

test "a file from Windows is read" {
  expect parse("\u{feff}" + heading.replace("\n", "\r\n")) == parse(heading)
}

test "a mistake in a service or a technician is refused" {
  expect complaint("service GEL: 5 min, $1, half turn") == "there's already a service named 'GEL'"
  expect complaint("service Art: 5 min").starts_with("expected a service such as")
  expect complaint("service Art: 0 min, $1, half turn") == "a service takes at least 1 min"
  expect complaint("service Art: 5 min, $1, half")
    == "expected 'half turn' or 'full turn', not 'half'"
  expect complaint("technician linh: Gel") == "there's already a technician named 'linh'"
  expect complaint("technician Mai: Wax") == "no service above is named 'Wax'"
  expect complaint("technician Mai") == "expected a ':' after the name"
  expect complaint("technician : Gel") == "expected a name, with no comma in it"
}

test "a number out of range is refused" {
  price = each("1", "$-1", "$1.005", "$1000000.01", "$99999999999999999999")
  expect complaint("service Art: 5 min, {price}, half turn").starts_with("expected a price")
  length = each("5", "-5 min", "1441 min", "99999999999999999999 min")
  expect complaint("service Art: {length}, $1, half turn").starts_with("expected a length")
  time = each("24:00", "09:60", "9:5", "-1:00", "0900", "999999999999999999:00")
  expect complaint("{time} in Linh").starts_with("expected 'service', 'technician' or a time")
}

// What a person would take these dollars to be, if they're whole cents in digits and a point.
fn dollars_in(typed: Str) -> Usd? {
  (dollars, fraction) = typed.cut('.')
  places = fraction else ""
  scaled = 100 * try "{dollars}{places}".parse_digits(10)
  scale = 10.pow(places.size)
  if scaled % scale == 0 { Usd.units(scaled / scale) } else { none }
}

test "whatever is typed for a price is read as a person would read it, or else refused" {
  keys = ["", "0", "5", ".", "e", "E", "+", "-", "_", "$", "٥"]
  var texts: List<Text> = [""]
  for _ in 0..4 { texts = texts.flat_map(text => keys.map(key => text + key)) }

  misread = texts.filter(typed => parse_price("${typed}") != dollars_in(typed))
  expect misread == []
}

test "a mistake in an event is refused" {
  expect complaint("09:00 in Mai") == "no technician above is named 'Mai'"
  expect complaint("09:00 lunch Linh").ends_with("not 'lunch'")
  expect complaint("09:00 walk-in Ana:") == "no service above is named ''"
  expect complaint("09:00 walk-in Ana: Gel, waits 5 min, waits 9 min")
    == "didn't expect 'waits 9 min' here"
  expect complaint("09:00 walk-in A\u{1b}[2J: Gel") == "the line has a control character"
}

test "a request and an appointment each name one technician who does the service" {
  day = parse(
    heading + """
      09:00 walk-in Ana: Polish change, asks for thảo
      10:00 appointment Bea: Gel, waits 5 min, with Linh
      """
  )
  expect day.visits[0].kind == :request(1) and day.visits[1].kind == :appointment(0)

  expect complaint("09:00 walk-in Ana: Gel, asks for Thảo") == "Thảo doesn't do Gel"
  expect complaint("09:00 walk-in Ana: Gel, with Linh") == "didn't expect 'with Linh' here"
  expect complaint("09:00 appointment Ana: Gel").starts_with("an appointment needs a technician")
  expect complaint("09:00 appointment Ana: Polish change, with Linh, with Thảo")
    == "didn't expect 'with Thảo' here"
}

test "each change falls during the service before it" {
  changed = "09:00 walk-in Ana: Polish change, changes to Gel after 14 min"
  visit = parse(heading + changed + ", changes to Polish change after 44 min").visits[0]
  expect visit.changes.map(change => (change.after, change.service.name))
    == [(14, "Gel"), (44, "Polish change")]

  after = each(0, 14, 45)
  expect complaint("{changed}, changes to Gel after {after} min")
    == "she isn't partway through Gel after {after} min"
  expect complaint("09:00 walk-in Ana: Gel, changes to Gel").starts_with("expected a change")
}

test "a service's name may have 'after' in it, but no name may have a comma" {
  day = parse(
    heading + """
      service Soak after gel: 10 min, $5, half turn
      09:00 walk-in Ana: Gel, changes to Soak after gel after 5 min
      """
  )
  expect day.visits[0].changes.map(change => (change.after, change.service.name))
    == [(5, "Soak after gel")]
  expect complaint("technician Mai, Kim: Gel") == "expected a name, with no comma in it"
}

test "a comment that ends with a bare CR doesn't hide the customer after it" {
  expect complaint("# Lunchtime\r12:00 walk-in Ana: Gel") == "a line has to end with LF or CR LF"
}

test "however a line ends, the whole day is read or else that line is refused" {
  ending = each("\n", "\r\n", "\r", "\u{b}", "\u{c}", "\u{85}", "\u{2028}", "\u{2029}")
  lines = saturday.utf8_lossy().lines().filter(line => not line.is_empty()).map(line => "{line}")
  whole = parse(lines.join("\n"))
  number = each(1..lines.size)
  text = lines[..number].join("\n") + ending + lines[number..].join("\n")
  if ending.ends_with("\n") {
    expect parse(text) == whole
  } else {
    expect parse(text) fails BadLine { line, .. } and line == number
  }
}

test "any kind of space separates words, so two names can't differ only in their spaces" {
  space = each("\t", "\u{a0}", " \u{a0}", "\u{2009}", "\u{202f}", "\u{3000}")
  text =
    heading + "technician Mai Anh: Gel\n09:00 in Mai Anh\n09:00 walk-in Ana: Gel, waits 5 min\n"
  expect parse(text + "technician Mai{space}Anh: Gel") fails BadLine { line: 8, .. }
  expect parse(text.replace(" ", space)) == parse(text)
}

// A number from `low` to `high`, which is often one of those two.
fn edge_or_any(edit rng: random.Rng, low: Int, high: Int) -> Int {
  [low, high, low + rng.below(high - low + 1)][rng.below(3)]
}

fn random_service(edit rng: random.Rng, name: Str) -> Service {
  Service {
    name,
    minutes: edge_or_any(edit rng, 1, 1440),
    price: Usd.units(edge_or_any(edit rng, 0, 100_000_000)),
    worth: Worth.all[rng.below(2)],
  }
}

// Returns a visit for a salon where Linh and Mai do all the services, and its line in the file.
fn random_visit(edit rng: random.Rng, services: [Service]) -> (Visit, Text) {
  service = services[rng.below(services.size)]
  var visit = Visit { customer: "Mrs Park", arrives: edge_or_any(edit rng, 0, 1439), service }
  var word = "walk-in", details: List<Text> = [service.name]
  wanted = rng.below(2)
  match rng.below(3) {
    0 => {
      visit.kind = :request(wanted)
      details.push("asks for {["Linh", "Mai"][wanted]}")
    }
    1 => {
      visit.kind = :appointment(wanted)
      word = "appointment"
      details.push("with {["Linh", "Mai"][wanted]}")
    }
    else => {}
  }

  var last = Change { after: 0, service }
  while last.after + 1 < last.service.minutes and rng.below(2) == 0 {
    after = edge_or_any(edit rng, last.after + 1, last.service.minutes - 1)
    last = Change { after, service: services[rng.below(services.size)] }
    visit.changes.push(last)
    details.push("changes to {last.service.name} after {after} min")
  }

  if rng.below(3) > 0 {
    patience = edge_or_any(edit rng, 0, 1440)
    visit.patience = patience
    details.insert(1 + rng.below(details.size), "waits {patience} min")
  }

  line = "{clock(visit.arrives)} {word} Mrs Park: {details.join(", ")}"
  (visit, line)
}

// The model in model.tests is given the day as it was read, so it can't notice a slip in reading.
test "any services and visits are read just as they were written" (seed: u64) {
  var rng = random.new(seed), lines = List<Text>(), visits = List<Visit>()
  services = [random_service(edit rng, "Gel"), random_service(edit rng, "Brow wax")]
  for each in services {
    worth = if each.worth is :half_turn { "half" } else { "full" }
    lines.push("service {each.name}: {each.minutes} min, ${each.price}, {worth} turn")
  }

  lines.push("technician Linh: Gel, Brow wax\ntechnician Mai: Brow wax, Gel")
  for _ in 0..8 {
    (visit, line) = random_visit(edit rng, services)
    visits.push(visit)
    lines.push(line)
  }

  expect parse(lines.join("\n")).visits == visits.sorted_by(visit => visit.arrives)
}
