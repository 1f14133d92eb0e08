// The salon floor as one book runs it, and the new book's rule for whose turn it is.
import ./day { Day, Minute, Technician, Visit }
import ./row { Row, Ticket }
import ./rules
import ./time_off { Break, Protection, Stop, TimeOff }

pub data Appointment { visit: Size, time: Minute }

// `appointments` has those that are still to be seated, even if they're overdue.
pub type Station {
  pub readonly technician: Technician,
  pub readonly row: Row,
  pub readonly appointments: List<Appointment> = [],
  pub readonly time_off: TimeOff,
}
  // The earliest is first.
  claim every later in 0..@appointments.size {
    every earlier in 0..later { @appointments[earlier].time <= @appointments[later].time }
  }

// Why a technician who is on the floor, and is eligible for a customer, can't take her now.
pub type Obstacle =
  | busy(Ticket)                                     // She has another customer.
  | on_break(Break)                                  // She's on a break that was moved.
  | would_be_late(Appointment)                       // She's booked too soon.
  | would_overrun(Stop)                              // She stops too soon.
  | would_be_back_late(back: Int, Appointment)       // Her break would move into an appointment.
  | would_be_back_after_out(back: Int, out: Minute)  // Her break would move past her `out`.

// At a last call, a break that can move doesn't limit the service.
pub type Offer = usual | last_call

// Whether all that an obstacle says of her is so, for a service from `now` until `end`.
pub spec fn Obstacle.is_true(self, station: Station, now: Minute, end: Int, offer: Offer) -> Bool {
  true_back = time_off.spec_back_by_stops(station.time_off.stops, now, end)
  match self {
    :busy(ticket) => station.row.tickets.last() == ticket and now < ticket.end
    :on_break(rest) =>
      station.time_off.breaks.has(rest) and rest.start <= now < rest.start + rest.minutes
    :would_be_late(next) => station.appointments.has(next)
      and next.time < end
      and every other in station.appointments { next.time <= other.time }
    :would_overrun(stop) => station.time_off.next_stop(now) == stop
      and stop.finish_by < end
      and (offer is :usual or stop.kind is not :movable_break(_))
    :would_be_back_late(back, next) =>
      back == true_back and station.appointments.first() == next and next.time < back
    :would_be_back_after_out(back, out) =>
      back == true_back and station.time_off.next_out(now) == out and out < back
  }
}

// It's inline so that a caller who only asks whether there's an obstacle doesn't copy a ticket.
pub inline fn Station.obstacle(self, visit: Visit, now: Minute, offer: Offer) -> Obstacle? {
  // An explanation passes this on, so every detail of it has to be right.
  claim if result is some(found) { found.is_true(self, now, now + visit.service.minutes, offer) }

  if @row.in_chair(now) is some(ticket) { return :busy(ticket) }
  if @time_off.break_at(now) is some(rest) { return :on_break(rest) }

  // An appointment is kept even if it will run into the next one, or into her time off.
  if visit.kind is :appointment(_) { return none }
  end = now + visit.service.minutes
  if @appointments.first() is some(next) and next.time < end { return :would_be_late(next) }

  stop = try @time_off.next_stop(now)
  gives_way = offer is :last_call and stop.kind is :movable_break(_)
  if end > stop.finish_by and not gives_way { return :would_overrun(stop) }

  // Only breaks that this customer would move have to end by her next appointment and `out`.
  back = try @time_off.back_time(now, end)
  if @appointments.first() is some(next) and next.time < back {
    return :would_be_back_late(back, next)
  }

  out = try @time_off.next_out(now)
  if out < back { :would_be_back_after_out(back, out) } else { none }
}

// A ticket once this minute's change is made, if one is due and the technician does that service.
pub spec fn after_change(ticket: Ticket, who: Technician, visits: [Visit], now: Int) -> Ticket {
  visit = visits.get(ticket.visit) else return ticket
  change = visit.changes.first_where(each => ticket.start + each.after == now) else return ticket
  is_made = now < ticket.end and who.skills.has(change.service.name)
  if is_made { ticket.changed_to(change.service, now) } else { ticket }
}

// Whether a station is the one `before`, with this minute's change in the chair and nothing else.
pub spec fn Station.is_after_change(self, before: Station, visits: [Visit], now: Int) -> Bool {
  was = before.row.in_chair(now) else return self == before
  ticket = after_change(was, before.technician, visits, now)
  @row.halves - before.row.halves == ticket.service.worth.halves - was.service.worth.halves
    and @row.tickets == before.row.tickets.with_item_at(before.row.tickets.size - 1, ticket)
    and @technician == before.technician
    and @appointments == before.appointments
    and @time_off == before.time_off
}

// A change is refused if the technician doesn't do the new service.
fn Station.change_service(edit self, visits: [Visit], now: Int) {
  claim @is_after_change(old self, visits, now)

  ticket = @row.in_chair(now) else return
  change =
    visits[ticket.visit].changes.first_where(each => ticket.start + each.after == now) else return
  if @technician.does(change.service) { @row.change_service(change.service, now) }
}

pub spec fn Station.is_after_moving_breaks(self, before: Station, now: Int) -> Bool {
  has_customer = any ticket in before.row.tickets { ticket.end > now }
  @time_off.is_moved_from(before.time_off, has_customer, now)
    and @row == before.row
    and @technician == before.technician
    and @appointments == before.appointments
}

// Where a visit's ticket is.
data Place { technician: Size, position: Size }

pub data Seating { technician: Size, ticket: Ticket }

// `protection` is none in a book that doesn't honor time off.
pub type Salon {
  pub readonly stations: List<Station>,
  pub readonly protection: Protection?,
  places: Map<Size, Place> = Map(),
}
  // A customer who has been seated has just one ticket, and her place leads to it. So she's counted
  // once and pays once, and both are with the same technician.
  claim every visit_id, place in @places {
    place.technician < @stations.size
      and @stations[place.technician].row.tickets.get(place.position)?.visit == visit_id
  }
  claim every technician, station in @stations {
    every position, ticket in station.row.tickets {
      @places.get(ticket.visit) == Place { technician, position }
    }
  }

// Whether the day has this appointment with this technician.
pub spec fn is_booked(day: Day, technician: Size, appointment: Appointment) -> Bool {
  day.visits.get(appointment.visit) is some(visit)
    and visit.kind == :appointment(technician)
    and visit.arrives == appointment.time
}

pub fn Salon.new(day: Day, protection: Protection? = none) -> Salon {
  claim result.has_staff_of(day)
  claim result.protection == protection and result.has_time_off_of(day)
  claim every station in result.stations {
    every rest in station.time_off.breaks { rest.start == rest.due }
  }

  claim every station in result.stations { station.row.tickets.is_empty() }
  claim every visit_id: Size { result.seating(visit_id) is none }

  // Each technician expects all of her own appointments, and no others.
  claim every id: Size {
    every each: Appointment { result.expects(id, each) == is_booked(day, id, each) }
  }

  var stations = List.filled_by(day.technicians.size, id => Station {
    technician: day.technicians[id],
    row: Row(),
    time_off: TimeOff(day, id, protection),
  })

  for visit_id, visit in day.visits {
    invariant every id: Size {
      every each: Appointment {
        (id < stations.size and stations[id].appointments.has(each))
          == (is_booked(day, id, each) and each.visit < visit_id)
      }
    }

    if visit.kind is :appointment(technician) {
      stations[technician].appointments.push(Appointment { visit: visit_id, time: visit.arrives })
    }
  }

  Salon { stations, protection }
}

pub spec fn Salon.has_staff_of(self, day: Day) -> Bool {
  @stations.size == day.technicians.size
    and every id, station in @stations { station.technician == day.technicians[id] }
}

pub spec fn Salon.has_time_off_of(self, day: Day) -> Bool {
  rules.lists_every_break(day, self)
    and every id, station in @stations { station.time_off.has_stops_of(day, id, @protection) }
}

pub spec fn Salon.has_same_time_off(self, before: Salon) -> Bool {
  @protection == before.protection
    and @stations.size == before.stations.size
    and every id, station in @stations { station.time_off == before.stations[id].time_off }
}

pub spec fn Salon.has_no_ticket_after(self, minute: Int) -> Bool {
  every station in @stations {
    every ticket in station.row.tickets { ticket.start <= minute }
  }
}

pub spec fn Salon.expects(self, technician: Size, appointment: Appointment) -> Bool {
  technician < @stations.size and @stations[technician].appointments.has(appointment)
}

// Whether the salon expects the same appointments as `before`, apart from this visit.
pub spec fn Salon.expects_all_but(self, before: Salon, visit_id: Size, visit: Visit) -> Bool {
  every id: Size {
    every each: Appointment {
      is_hers = each.visit == visit_id and visit.kind == :appointment(id)
      @expects(id, each) == (before.expects(id, each) and not is_hers)
    }
  }
}

pub fn Salon.has_seated(self, visit_id: Size) -> Bool { @places.has(visit_id) }

pub fn Salon.seating(self, visit_id: Size) -> Seating? {
  claim (result is not none) == @has_seated(visit_id)
  claim if result is some(seated) {
    seated.ticket.visit == visit_id
      and seated.technician < @stations.size
      and @stations[seated.technician].row.tickets.has(seated.ticket)
  }

  place = try @places.get(visit_id)
  ticket = @stations[place.technician].row.tickets[place.position]
  Seating { technician: place.technician, ticket }
}

// Who may take a customer: SPEC.md's free, qualified technician who can finish before her next
// appointment, if her stops and breaks allow it too. It checks `Salon.is_eligible` and
// `Station.obstacle`, so it shares no code with them.
pub spec fn Salon.may_take(self, technician: Size, visit: Visit, now: Int, offer: Offer) -> Bool {
  station = @stations.get(technician) else return false
  is_free = every ticket in station.row.tickets { ticket.end <= now }
    and every rest in station.time_off.breaks { not rest.start <= now < rest.start + rest.minutes }
  is_qualified = station.technician.skills.has(visit.service.name)
  end = now + visit.service.minutes
  stops = station.time_off.stops
  keeps_stop = if stops.first_where(each => each.time > now) is some(stop) {
    end <= stop.finish_by or (offer is :last_call and stop.kind is :movable_break(_))
  } else {
    true
  }

  is_back_in_time = if time_off.spec_back_by_stops(stops, now, end) is some(back) {
    every next in station.appointments { back <= next.time }
      and every stop in stops { not (stop.kind is :end_of_shift and now < stop.time < back) }
  } else {
    true
  }

  can_finish = keeps_stop
    and is_back_in_time
    and every next in station.appointments { end <= next.time }
  is_free and is_qualified and match visit.kind {
    :ordinary => can_finish
    :request(wanted) => technician == wanted and can_finish
    :appointment(booked) => technician == booked
  }
}

// Whether a technician's turn comes no later than that of the one at `place` on the floor.
spec fn Salon.is_ahead(self, technician: Size, place: Int, on_floor: [Size]) -> Bool {
  hers = @stations[technician].row.halves
  theirs = @stations[on_floor[place]].row.halves
  hers < theirs or (hers == theirs and on_floor[..place + 1].has(technician))
}

// Whether the customer would have this technician, and she does the service.
pub fn Salon.is_eligible(self, technician: Size, visit: Visit) -> Bool {
  visit.accepts(technician) and @stations[technician].technician.does(visit.service)
}

// `on_floor` is in the order that breaks ties.
pub fn Salon.whose_turn(self, visit: Visit, on_floor: [Size], now: Minute, offer: Offer) -> Size? {
  // Nobody waits while a technician could take her.
  claim if result is none {
    every other in on_floor { not @may_take(other, visit, now, offer) }
  }

  // She goes to the fewest turns among those who could, and a tie goes to the first on the sheet.
  claim if result is some(chosen) {
    on_floor.has(chosen) and @may_take(chosen, visit, now, offer)
  }

  claim if result is some(chosen) {
    every place, other in on_floor {
      if @may_take(other, visit, now, offer) { @is_ahead(chosen, place, on_floor) }
    }
  }

  var best: Size? = none
  for at, technician in on_floor {
    invariant if best is some(leader) { on_floor[..at].has(leader) }

    // The best so far is ahead of everyone so far who could take her.
    invariant every place in 0..at {
      if @may_take(on_floor[place], visit, now, offer) {
        best is some(leader) and @is_ahead(leader, place, on_floor)
      }
    }

    if not @is_eligible(technician, visit) { continue }
    if @stations[technician].obstacle(visit, now, offer) is not none { continue }
    if best is some(leader) and @halves(leader) <= @halves(technician) { continue }
    best = technician
  }

  best
}

pub fn Salon.halves(self, technician: Size) -> Int { @stations[technician].row.halves }

pub fn Salon.seat(edit self, visit_id: Size, visit: Visit, technician: Size, now: Minute) {
  require not @has_seated(visit_id)

  // Whichever book picked, a customer gets someone who is free and does her service, and the one
  // that she wanted.
  proved require technician < @stations.size
  proved require @stations[technician].row.in_chair(now) is none
  proved require @stations[technician].technician.skills.has(visit.service.name)
  proved require if visit.kind is :request(wanted) | :appointment(wanted) { technician == wanted }

  // The turn is charged to the technician who takes it, and those passed over are left as they
  // were.
  claim @stations.size == (old @stations).size
  claim @halves(technician) == (old self).halves(technician) + visit.service.worth.halves
  claim every other in 0..@stations.size {
    if other != technician { @stations[other].row == (old @stations)[other].row }
  }

  // It's this customer who is seated, and no other's seating changes.
  claim @seating(visit_id) is some(seated)
    and seated.technician == technician
    and seated.ticket.start == now
    and seated.ticket.end == now + visit.service.minutes
    and seated.ticket.service == visit.service
    and @stations[technician].row.tickets
      == (old @stations)[technician].row.tickets + [seated.ticket]
  claim every other: Size {
    other == visit_id or @seating(other) == (old self).seating(other)
  }

  claim @expects_all_but(old self, visit_id, visit)
  claim every id, before in old @stations { @stations[id].technician == before.technician }
  claim @has_same_time_off(old self)

  edit row = @stations[technician].row
  position = row.tickets.size
  row.seat(visit_id, visit.service, now)
  @places[visit_id] = Place { technician, position }
  @stop_expecting(visit_id, visit)
}

pub fn Salon.change_services(edit self, visits: [Visit], now: Int) {
  // Each change that's due is made, and moves that technician's count by exactly the difference.
  claim @stations.size == (old @stations).size
  claim every id, station in @stations { station.is_after_change((old @stations)[id], visits, now) }

  // My count doesn't move unless a customer of my own changes her mind in this minute.
  claim every id, before in old @stations {
    @halves(id) == before.row.halves or any ticket in before.row.tickets {
      visits.get(ticket.visit) is some(visit)
        and any change in visit.changes { ticket.start + change.after == now }
    }
  }

  // Nobody is moved to another technician or another time, and a ticket only takes its own change.
  claim every visit_id: Size {
    before = (old self).seating(visit_id)
    @seating(visit_id)?.technician == before?.technician
      and @seating(visit_id)?.ticket.start == before?.ticket.start
  }

  claim every visit_id: Size {
    if (old self).has_no_ticket_after(now) and (old self).seating(visit_id) is some(was) {
      @seating(visit_id)?.ticket
        == after_change(was.ticket, @stations[was.technician].technician, visits, now)
    }
  }

  for edit station in @stations { station.change_service(visits, now) }
}

// Call this in each minute, after the changes in the chair and before anyone is seated.
pub fn Salon.move_breaks(edit self, now: Int) {
  claim @stations.size == (old @stations).size
  claim every id, station in @stations { station.is_after_moving_breaks((old @stations)[id], now) }
  claim every each: Size { @seating(each) == (old self).seating(each) }

  for edit station in @stations {
    station.time_off.move_breaks(has_customer: station.row.in_chair(now) is not none, now)
  }
}

// Call this once a customer has been seated or has left, to free the time that she had booked.
pub fn Salon.stop_expecting(edit self, visit_id: Size, visit: Visit) {
  // It takes out her appointment and no other, and changes nothing else.
  claim @expects_all_but(old self, visit_id, visit)
  claim @has_same_time_off(old self)
  claim @stations.size == (old @stations).size
  claim every id, before in old @stations {
    @stations[id].row == before.row and @stations[id].technician == before.technician
  }

  claim every each: Size { @seating(each) == (old self).seating(each) }

  if visit.kind is :appointment(technician) {
    @stations[technician].appointments.retain(appointment => appointment.visit != visit_id)
  }
}
