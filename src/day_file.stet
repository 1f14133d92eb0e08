// Reads a day from its file. README.md describes the format.
import unicode
import ./day {
  Change, Day, Minute, Minutes, Price, Punch, PunchKind, Service, Technician, Usd, Visit, Worth,
}

pub data BadLine { line: Int, message: Text }

// What's wrong with a line, before its number is attached.
type Mistake { message: Text }

fn mistake(message: Str) -> Mistake { Mistake { message } }

// The maps' keys come from `unicode.name_key`, so a name can usually be typed in upper or lower
// case. The Turkish İ and ı don't match i and I.
type Reader {
  staff: List<Technician> = [],
  punches: List<Punch> = [],
  visits: List<Visit> = [],
  services: Map<Text, Service> = Map(),
  technicians: Map<Text, Size> = Map(),
}

pub fn parse(text: Str) -> Day {
  var reader = Reader {}
  for index, line in text.trim_prefix("\u{feff}").lines() {
    reader.read_line(unicode.trim(line), index + 1) catch e {
      fail BadLine { line: index + 1, message: e.message }
    }
  }

  Day(reader.staff, reader.punches, reader.visits)
}

fn Reader.read_line(edit self, line: Str, number: Int) {
  // This comes first, or a comment would hide what an editor shows as the next line.
  if line.chars.any(c => c is '\r' | '\u{b}' | '\u{c}' | '\u{85}' | '\u{2028}' | '\u{2029}') {
    fail mistake("a line has to end with LF or CR LF")
  }

  if line.is_empty() or line.starts_with("#") { return }
  if line.chars.any(c => c != '\t' and c.is_unsafe_to_print()) {
    fail mistake("the line has a control character")
  }

  spaced = unicode.words(line).join(" ")
  (first, rest) = first_word(spaced)
  match first {
    "service" => @add_service(rest)
    "technician" => @add_technician(rest)
    else => {
      time = parse_time(first)
        else fail mistake("expected 'service', 'technician' or a time such as 09:30, not '{first}'")
      @add_event(time, rest, number)
    }
  }
}

fn Reader.add_service(edit self, text: Str) {
  (name, details) = name_and_details(text)
  [length, cost, counts_as] =
    details[..] else fail mistake("expected a service such as 'Gel: 45 min, $40, full turn'")
  key = unicode.name_key(name)
  if @services.has(key) { fail mistake("there's already a service named '{name}'") }

  minutes = parse_minutes(length)
  if minutes == 0 { fail mistake("a service takes at least 1 min") }
  price = parse_price(cost)
    else fail mistake("expected a price from $0 to $1000000, such as $12.50, not '{cost}'")
  worth: Worth = match counts_as {
    "half turn" => :half_turn
    "full turn" => :full_turn
    else => fail mistake("expected 'half turn' or 'full turn', not '{counts_as}'")
  }

  @services[key] = Service { name, minutes, price, worth }
}

fn Reader.add_technician(edit self, text: Str) {
  (name, details) = name_and_details(text)
  key = unicode.name_key(name)
  if @technicians.has(key) { fail mistake("there's already a technician named '{name}'") }

  var skills = List<Text>()
  for skill in details { skills.push(@service(skill).name) }
  @technicians[key] = @staff.size
  @staff.push(Technician { name, skills })
}

fn Reader.add_event(edit self, time: Minute, text: Str, line: Int) {
  (word, rest) = first_word(text)
  if word is "walk-in" | "appointment" {
    @visits.push(@visit(time, rest, is_booked: word == "appointment"))
  } else if PunchKind.all.first_where(each => each.word == word) is some(kind) {
    @punches.push(Punch { time, technician: @technician(rest), kind, line })
  } else {
    fail mistake("expected in, break, back, out, walk-in or appointment, not '{word}'")
  }
}

fn Reader.visit(self, arrives: Minute, text: Str, is_booked: Bool) -> Visit {
  (customer, details) = name_and_details(text)
  var visit = Visit { customer, arrives, service: @service(details[0]) }
  naming = if is_booked { "with " } else { "asks for " }
  for detail in details[1..] {
    if detail.strip_prefix("waits ") is some(length) and visit.patience is none {
      visit.patience = parse_minutes(length)
    } else if detail.strip_prefix(naming) is some(name) and visit.kind is :ordinary {
      wanted = @qualified_technician(name, visit.service)
      visit.kind = if is_booked { :appointment(wanted) } else { :request(wanted) }
    } else if detail.strip_prefix("changes to ") is some(change) {
      visit.changes.push(@next_change(visit, change))
    } else {
      fail mistake("didn't expect '{detail}' here")
    }
  }

  if is_booked and visit.kind is :ordinary {
    fail mistake("an appointment needs a technician, as in 'with Linh'")
  }

  visit
}

// Reads "Acrylic after 10 min", which has to fall during the service that it replaces.
fn Reader.next_change(self, visit: Visit, text: Str) -> Change {
  parts = text.split_text(" after ").list()
  if parts.size < 2 {
    fail mistake("expected a change such as 'changes to Gel after 10 min'")
  }

  service = @service(parts[..parts.size - 1].join(" after "))
  after = parse_minutes(parts[parts.size - 1])

  previous = visit.changes.last() else Change { after: 0, service: visit.service }
  if not previous.after < after < previous.service.minutes {
    fail mistake("she isn't partway through {previous.service.name} after {after} min")
  }

  Change { after, service }
}

fn Reader.qualified_technician(self, name: Str, service: Service) -> Size {
  technician = @technician(name)
  if not @staff[technician].does(service) { fail mistake("{name} doesn't do {service.name}") }

  technician
}

fn Reader.service(self, name: Str) -> Service {
  @services.get(unicode.name_key(name)) else fail mistake("no service above is named '{name}'")
}

fn Reader.technician(self, name: Str) -> Size {
  @technicians.get(unicode.name_key(name))
    else fail mistake("no technician above is named '{name}'")
}

fn first_word(text: Str) -> (Str, Str) {
  (word, rest) = text.cut(' ')
  (word, rest else "")
}

// Splits "Ana: Gel, waits 20 min". There's always at least one detail.
fn name_and_details(text: Str) -> (Text, List<Text>) {
  (before, some(after)) = text.cut(':') else fail mistake("expected a ':' after the name")
  name = unicode.trim(before)
  if name.is_empty() or name.has(',') { fail mistake("expected a name, with no comma in it") }

  var details = List<Text>()
  for detail in after.split(',') { details.push(unicode.trim(detail)) }
  (name, details)
}

fn parse_time(text: Str) -> Minute? {
  (hour_digits, some(minute_digits)) = text.cut(':') else return none
  hours = try hour_digits.parse_digits(10)
  minutes = try minute_digits.parse_digits(10)
  if minute_digits.size != 2 or hours >= 24 or minutes >= 60 { return none }
  Minute.of(hours * 60 + minutes)
}

fn parse_minutes(text: Str) -> Minutes {
  if text.strip_suffix(" min") is some(digits)
      and digits.parse_digits(10) is some(number)
      and Minutes.of(number) is some(minutes) {
    return minutes
  }

  fail mistake("expected a length of at most a day, such as '45 min', not '{text}'")
}

fn parse_price(text: Str) -> Price? {
  amount = try text.strip_prefix("$")

  // `Usd.read` would also take a sign or an exponent.
  if not amount.chars.all(c => c is '0'..='9' | '.') { return none }
  Price.of(try Usd.read(amount))
}
