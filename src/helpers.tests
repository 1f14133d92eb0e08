import ./day { Day, Minutes, clock }
import ./day_file
import ./explain
import ./replay
import ./salon { Salon }
import ./takings
import ./time_off { Protection }

// A small salon in which only Linh does acrylics.
pub const staff = """
  service Polish: 15 min, $12, half turn
  service Gel: 45 min, $40, full turn
  service Acrylic: 75 min, $60, full turn
  technician Linh: Polish, Gel, Acrylic
  technician Mai: Polish, Gel

  """

pub fn day_of(events: [Str]) -> Day { day_file.parse(staff + events.join("\n")) }

// Linh and then Mai clock in at 09:00.
pub fn opening_with(events: [Str]) -> Day {
  day_of(["09:00 in Linh\n09:00 in Mai", events.join("\n")])
}

pub const lunch = "12:00 break Linh\n12:30 back Linh"
pub const mais_lunch = "12:00 break Mai\n12:30 back Mai"

// What `--protect N` asks for.
pub fn protect(leeway: Minutes) -> Protection { Protection { leeway } }

// What `--protect N --last-call` asks for.
pub fn last_calls(leeway: Minutes = 0) -> Protection {
  Protection { leeway, gives_last_calls: true }
}

// Says who had each customer and when, as in "Linh 09:00".
pub fn seatings(day: Day, salon: Salon) -> List<Text> {
  List.filled_by(day.visits.size, visit_id => {
    seating = salon.seating(visit_id) else return "nobody"
    "{day.technicians[seating.technician].name} {clock(seating.ticket.start)}"
  })
}

pub table Specialty | service: Str | minutes: Int | dollars: Int {
  gel               | "Gel"        | 50           | 42
  acrylic           | "Acrylic"    | 80           | 65
}

// The top of a day's file, for tests of the whole command. Mai does all three services.
pub fn mais_salon(specialty: Specialty) -> Text {
  """
    service Polish: 15 min, $12, half turn
    service Pedicure: 45 min, $38, full turn
    service {specialty.service}: {specialty.minutes} min, ${specialty.dollars}, full turn
    technician Mai: Polish, Pedicure, {specialty.service}

    """
}

pub fn by_new_book(events: [Str], protection: Protection? = none) -> List<Text> {
  day = opening_with(events)
  seatings(day, replay.play(day, protection).new)
}

// Returns what the report says about one turn that differs.
pub fn explained(visit_id: Size, events: [Str], protection: Protection? = none) -> Text {
  day = opening_with(events)
  differing = takings.turns(day, replay.play(day, protection))[visit_id]
  explain.turn(day, differing, differing.parting else panic("the books agree"))
}
