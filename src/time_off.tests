import ./helpers { by_new_book, lunch, opening_with, protect, seatings }
import ./replay
import ./sheet
import ./wording { span }

fn linhs_breaks(events: [Str]) -> List<Text> {
  salon = replay.play(opening_with(events), protect(0)).new
  salon.stations[0].time_off.breaks.map(rest => span(rest.start, rest.end()))
}

const busy_until_12_10 = "11:25 appointment Zoe: Gel, with Linh"

test "a break waits for her customer, and for her earlier breaks, even if it has no length" {
  expect linhs_breaks([
    busy_until_12_10,
    lunch,
    "12:35 break Linh\n12:35 back Linh",
    "12:35 break Linh\n12:45 back Linh",
    "14:00 break Linh\n14:05 back Linh",
  ]) == ["12:10-12:40", "12:40-12:40", "12:40-12:50", "14:00-14:05"]
}

test "a change that ends a service at once lets her break start in that minute" {
  expect linhs_breaks([
    lunch,
    "11:45 appointment Zoe: Gel, with Linh, changes to Polish after 20 min",
  ]) == ["12:05-12:35"]
}

test "she gets nobody until a moved break ends, whatever she has punched since" {
  visit = each("walk-in Ana: Acrylic", "appointment Ana: Gel, with Linh")
  since = each("", "12:31 out Linh\n12:32 in Linh")
  expect by_new_book([busy_until_12_10, lunch, since, "12:05 {visit}"], protect(0))
    == ["Linh 11:25", "Linh 12:40"]
}

test "a break of no length keeps nobody waiting" {
  events = [busy_until_12_10, "12:00 break Linh\n12:00 back Linh", "12:05 walk-in Ana: Acrylic"]
  expect by_new_book(events, protect(0)) == ["Linh 11:25", "Linh 12:10"]
}

test "a break that ends with out, or never, isn't moved or listed" {
  day = opening_with([
    busy_until_12_10,
    "12:00 break Linh\n12:30 out Linh\n12:30 in Linh",
    "12:30 walk-in Ana: Acrylic",
    "15:00 break Linh",
  ])
  played = replay.play(day, protect(0))
  expect seatings(day, played.new) == ["Linh 11:25", "Linh 12:30"]
  expect sheet.both_books(day, played).ends_with("\n\nBreaks  Old book  New book\n")
}

test "breaks are still moved after midnight, as far as a day can push them" {
  day = opening_with([
    "service Marathon: 1440 min, $900, full turn",
    "technician Kim: Marathon",
    "23:00 in Kim",
    "23:49 appointment Zoe: Marathon, with Kim",
    "23:50 break Kim\n23:59 back Kim\n23:59 break Kim\n23:59 back Kim",
  ])
  expect sheet.both_books(day, replay.play(day, protect(0)))
    .ends_with("Kim     23:50-23:59  47:49-47:58\nKim     23:59-23:59  47:58-47:58\n")
}

test "a change in the chair can still move a break past her out" {
  expect linhs_breaks([
    lunch,
    "12:30 out Linh",
    "11:45 walk-in Ana: Polish, changes to Gel after 5 min",
  ]) == ["12:30-13:00"]
}
