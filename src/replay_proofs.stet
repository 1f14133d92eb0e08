// What's true partway through a day, from which `play` proves its claims about the whole of it.
part of replay

// What's true of both salons during a minute. The rules hold for all the minutes before it.
spec fn Replay.is_sound(self, day: Day, now: Int) -> Bool {
  @old.has_staff_of(day)
    and @new.has_staff_of(day)
    and @new.has_time_off_of(day)
    and rules.only_seats_suitably(day, @old)
    and rules.only_seats_suitably(day, @new)
    and rules.nobody_waits_needlessly(day, @new, now)
    and rules.leaves_time_for_appointments(day, @new)
    and rules.keeps_all_time_limits(day, @new, @last_calls)
    and rules.favors_fewest_turns(day, @new, @last_calls)
    and rules.needs_every_last_call(day, @new, @last_calls)
    and rules.has_every_parting(self)
    and expects_only_those_to_come(day, @new, now)
    and expects_all_those_to_come(day, @new, now + 1)
}

spec fn Replay.has_no_ticket_after(self, minute: Int) -> Bool {
  @old.has_no_ticket_after(minute) and @new.has_no_ticket_after(minute)
}

spec fn Replay.has_true_tickets(self, day: Day, minute: Int) -> Bool {
  rules.has_true_tickets(day, @old, minute) and rules.has_true_tickets(day, @new, minute)
}

// The stations only expect appointments who are still to be seated, and would stay until then.
spec fn expects_only_those_to_come(day: Day, salon: Salon, minute: Int) -> Bool {
  every id: Size {
    every each: Appointment {
      if salon.expects(id, each) {
        is_booked(day, id, each)
          and not salon.has_seated(each.visit)
          and rules.would_stay(day.visits[each.visit], minute)
      }
    }
  }
}

// And they expect every such appointment.
spec fn expects_all_those_to_come(day: Day, salon: Salon, minute: Int) -> Bool {
  every visit_id, visit in day.visits {
    if visit.kind is :appointment(id)
        and not salon.has_seated(visit_id)
        and rules.would_stay(visit, minute) {
      salon.expects(id, Appointment { visit: visit_id, time: visit.arrives })
    }
  }
}

// Just the punches up to this minute have been recorded, and the floor is as they leave it.
spec fn Desk.has_floor_at(self, day: Day, minute: Int) -> Bool {
  @punches_done <= day.punches.size
    and every id, punch in day.punches { (id < @punches_done) == (punch.time <= minute) }
    and every id in @on_floor { id < day.technicians.size }
    and rules.is_in_order_for_ties(day, @on_floor)
    and every id in 0..day.technicians.size {
      @on_floor.has(id) == rules.is_working(day.punches, id, minute)
    }
}

// Just the customers who came by this minute have been greeted.
spec fn Desk.has_greeted(self, day: Day, minute: Int) -> Bool {
  @arrivals_done <= day.visits.size
    and every id, visit in day.visits { (id < @arrivals_done) == (visit.arrives <= minute) }
}

// Everyone in line is really there.
spec fn Desk.has_no_stray_in_line(self, day: Day, now: Int) -> Bool {
  every id in @waiting {
    day.visits.get(id) is some(visit) and rules.is_present(visit, now)
  }
}

spec fn is_in_order(day: Day, line: [Size]) -> Bool {
  every later in 0..line.size {
    every earlier in 0..later {
      rules.place_in_line(day, line[earlier]) < rules.place_in_line(day, line[later])
    }
  }
}

// Whoever has been seated in this minute was ahead of this customer in line.
spec fn has_seated_only_those_ahead(day: Day, salon: Salon, visit_id: Size, now: Int) -> Bool {
  every other: Size {
    if salon.seating(other)?.ticket.start == now {
      rules.place_in_line(day, other) < rules.place_in_line(day, visit_id)
    }
  }
}

// The line is in order, and has everyone who has been greeted, is still there, and waits in the new
// salon.
spec fn Desk.has_line_at(self, day: Day, now: Int) -> Bool {
  @has_no_stray_in_line(day, now)
    and is_in_order(day, @waiting)
    and every id in @waiting { id < @arrivals_done }
    and every id, visit in day.visits {
      if id < @arrivals_done and rules.would_stay(visit, now) and not @replay.new.has_seated(id) {
        @waiting.has(id)
      }
    }
}

// A customer who was offered in this minute and not seated: nobody could take her, and she's back
// in line, or else has left and is no longer expected.
spec fn Desk.has_dealt_with(self, day: Day, visit_id: Size, visit: Visit, now: Int) -> Bool {
  not rules.waits_needlessly(day, @replay.new, visit_id, now)
    and if rules.would_stay(visit, now + 1) {
      @waiting.has(visit_id)
    } else {
      every id: Size {
        not @replay.new.expects(id, Appointment { visit: visit_id, time: visit.arrives })
      }
    }
}

// Whether `later` keeps all that `earlier` had up to this minute, and adds no seating before it.
spec fn continues(day: Day, later: Salon, earlier: Salon, now: Int) -> Bool {
  keeps_seatings = every visit_id: Size {
    if earlier.seating(visit_id) is some(was) {
      later.seating(visit_id) is some(seated)
        and seated.technician == was.technician
        and seated.ticket.start == was.ticket.start
    } else {
      not rules.was_seated_by(later, visit_id, now - 1)
    }
  }

  keeps_seatings and later.protection == earlier.protection and every id: Size {
    every minute in 0..=now {
      rules.halves_by(later, id, minute) == rules.halves_by(earlier, id, minute)
        and rules.was_on_break(later, id, minute) == rules.was_on_break(earlier, id, minute)
        and every place: Int {
          if rules.was_busy(day, earlier, id, minute, place) {
            rules.was_busy(day, later, id, minute, place)
          }
        }
    }
  }
}

// What happens afterward can't make a wait or a last call needless, or a pick unfair.
proof fn the_past_stands(day: Day, later: Salon, earlier: Salon, now: Int) {
  require continues(day, later, earlier, now)

  claim every visit_id in 0..day.visits.size {
    every minute in 0..=now {
      if rules.waits_needlessly(day, later, visit_id, minute) {
        rules.waits_needlessly(day, earlier, visit_id, minute)
      }
    }
  }

  claim every visit_id in 0..day.visits.size {
    every minute in 0..=now {
      every id: Size {
        every offer: Offer {
          if rules.has_fewest_turns(day, earlier, id, visit_id, minute, offer) {
            rules.has_fewest_turns(day, later, id, visit_id, minute, offer)
          }
        }
      }
    }
  }

  claim every visit_id in 0..day.visits.size {
    every minute in 0..=now {
      if rules.had_nobody(day, earlier, visit_id, minute, :usual) {
        rules.had_nobody(day, later, visit_id, minute, :usual)
      }
    }
  }
}

// `whose_turn` overlooks nobody who could take a customer by the day's own facts.
proof fn nobody_is_overlooked(day: Day, replay: Replay, visit_id: Size, now: Minute, offer: Offer) {
  require visit_id < day.visits.size and has_seated_only_those_ahead(day, replay.new, visit_id, now)
  require replay.is_sound(day, now) and replay.has_no_ticket_after(now)

  claim every id in 0..day.technicians.size {
    if rules.could_have_taken(day, replay.new, id, visit_id, now, offer) {
      replay.new.may_take(id, day.visits[visit_id], now, offer)
    }
  }
}

// And whoever it picks has time for the customer, by those facts.
proof fn nobody_is_rushed(day: Day, salon: Salon, visit: Visit, now: Minute, offer: Offer) {
  require salon.has_time_off_of(day) and salon.has_no_ticket_after(now)
  require expects_all_those_to_come(day, salon, now + 1)

  claim every id: Size {
    if salon.may_take(id, visit, now, offer) {
      rules.has_time_for(day, salon, id, visit, now, offer, rules.after_seating(now))
    }
  }
}

// The count of a technician who is free is all from customers that she has finished.
proof fn free_counts_are_final(salon: Salon, visit: Visit, now: Minute, offer: Offer) {
  claim every id: Size {
    if salon.may_take(id, visit, now, offer) { rules.halves_by(salon, id, now) == salon.halves(id) }
  }
}

// Whether the day's rules would let this technician take this customer now.
spec fn is_fair_pick(
  day: Day,
  salon: Salon,
  visit_id: Size,
  technician: Size,
  now: Int,
  offer: Offer,
) -> Bool {
  visit = day.visits.get(visit_id) else return false
  rules.has_fewest_turns(day, salon, technician, visit_id, now, offer)
    and (offer is :usual or rules.needed_last_call(day, salon, technician, visit_id, now))
    and rules.has_time_for(day, salon, technician, visit, now, offer, rules.after_seating(now))
}

proof fn fair_pick_keeps_rules(
  day: Day,
  after: Replay,
  before: Replay,
  visit_id: Size,
  technician: Size,
  now: Minute,
  offer: Offer,
) {
  require before.is_sound(day, now) and before.has_no_ticket_after(now)
  require not before.new.has_seated(visit_id) and continues(day, after.new, before.new, now)
  require is_fair_pick(day, before.new, visit_id, technician, now, offer)
  require after.new.seating(visit_id) is some(seated)
    and seated.technician == technician
    and seated.ticket.start == now
    and rules.offer_taken(after.last_calls, visit_id) == offer
  require every id: Size {
    if id != visit_id {
      after.new.seating(id) == before.new.seating(id)
        and after.last_calls.has(id) == before.last_calls.has(id)
    }
  }

  claim rules.keeps_all_time_limits(day, after.new, after.last_calls)
  claim rules.favors_fewest_turns(day, after.new, after.last_calls)
  claim rules.needs_every_last_call(day, after.new, after.last_calls)

  the_past_stands(day, after.new, before.new, now)
}
