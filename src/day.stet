// What happened at the salon on one day, whichever book was on the desk.

pub const minutes_per_day = 24 * 60

// A time of day, in minutes since midnight.
pub type Minute = Int where 0 <= it < minutes_per_day

// A length of time, which is at most the whole day.
pub type Minutes = Int where 0 <= it <= minutes_per_day

pub type Usd = Decimal(2)

// The upper limit only keeps a day's sums from overflowing.
pub type Price = Usd where 0 <= it <= 1_000_000

// Turns are counted in halves, so that every count is a whole number.
pub table Worth | halves: Int {
  half_turn     | 1
  full_turn     | 2
}

pub data Service { name: Text, minutes: Minutes, price: Price, worth: Worth } where minutes > 0

// `skills` has the names of the services that she does.
pub data Technician { name: Text, skills: List<Text> }

pub fn Technician.does(self, service: Service) -> Bool { @skills.has(service.name) }

pub table PunchKind | word: Str | starts_work: Bool {
  clock_in          | "in"      | true
  start_break       | "break"   | false
  end_break         | "back"    | true
  clock_out         | "out"     | false
}

// One entry on the attendance sheet. `line` is its line in the day's file, for messages.
pub data Punch { time: Minute, technician: Size, kind: PunchKind, line: Int }

// A request is a walk-in who will only have the technician that she asked for.
pub type VisitKind = ordinary | request(Size) | appointment(Size)

// A change is timed from when the customer sits down, since that may differ between the books.
pub data Change { after: Minutes, service: Service }

// A customer with no `patience` waits until the day ends.
pub data Visit {
  customer: Text,
  arrives: Minute,
  service: Service,
  kind: VisitKind = :ordinary,
  patience: Minutes? = none,
  changes: List<Change> = [],
}

pub fn Visit.wanted(self) -> Size? {
  match @kind {
    :ordinary => none
    :request(technician) | :appointment(technician) => technician
  }
}

pub fn Visit.accepts(self, technician: Size) -> Bool { (@wanted() else technician) == technician }

// The last minute at which she can still be seated.
pub fn Visit.leaves(self) -> Minute {
  last_minute = minutes_per_day - 1
  if @patience is some(patience) { min(@arrives + patience, last_minute) } else { last_minute }
}

// Elsewhere, a technician or a visit is known by its position in these lists.
pub type Day {
  pub readonly technicians: List<Technician>,
  pub readonly punches: List<Punch>,
  pub readonly visits: List<Visit>,
}
  // Punches and visits are in order of time.
  claim every later in 0..@punches.size {
    every earlier in 0..later { @punches[earlier].time <= @punches[later].time }
  }
  claim every later in 0..@visits.size {
    every earlier in 0..later { @visits[earlier].arrives <= @visits[later].arrives }
  }

// The sorts are stable, so the order that's given holds within a minute.
pub fn Day.new(
  take technicians: List<Technician>,
  take punches: List<Punch>,
  take visits: List<Visit>,
) -> Day {
  claim result.technicians == old technicians
  claim is_permutation(result.punches, old punches) and is_permutation(result.visits, old visits)

  punches.sort_by(punch => punch.time)
  visits.sort_by(visit => visit.arrives)
  Day { technicians, punches, visits }
}

pub fn Day.name_of(self, technician: Size) -> Str { @technicians[technician].name }

pub fn Day.technician_named(self, name: Str) -> Size? {
  @technicians.find_where(technician => technician.name == name)
}

// A tie goes to the lower place, which is that of her first punch.
pub fn Day.place_for_ties(self, technician: Size) -> Size {
  @punches.find_where(punch => punch.technician == technician) else @punches.size
}

// A service that starts late may end after midnight, which prints as 24:10.
pub fn clock(minute: Int) -> Text { "{(minute / 60).zero_pad(2)}:{(minute % 60).zero_pad(2)}" }

expect clock(9 * 60 + 5) == "09:05"
expect clock(minutes_per_day + 10) == "24:10"
