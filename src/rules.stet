// NOTES.md's rules, in terms of a day's file and the tickets and breaks that a book wrote for it.
// They don't read the attendance sheet, the list of who is waiting or the lists of appointments and
// stops, so a slip in keeping one of those can't hide here. Only claims use them.
import ./day { Day, Minute, Minutes, Punch, Technician, Visit }
import ./replay { Replay }
import ./row { Ticket }
import ./salon { Offer, Salon, Station, after_change }
import ./time_off { Break, Protection }

// The last customer can sit down at 23:59, and a service lasts at most a day. This isn't taken from
// `replay.play`'s loops, so that its claims fail if they stop too soon.
pub const last_minute_to_play = 23 * 60 + 59 + 24 * 60

// Whether her latest punch by this minute put her to work.
pub spec fn is_working(punches: [Punch], technician: Size, minute: Int) -> Bool {
  punches.last_where(punch => punch.technician == technician and punch.time <= minute)?.kind
    is some(:clock_in | :end_break)
}

// Whether a technician's first punch of the day came no later than the other's.
pub spec fn clocked_in_first(day: Day, technician: Size, other: Size) -> Bool {
  every at, punch in day.punches {
    if punch.technician == other {
      any earlier in 0..=at { day.punches[earlier].technician == technician }
    }
  }
}

pub spec fn is_in_order_for_ties(day: Day, technicians: [Size]) -> Bool {
  every later in 0..technicians.size {
    every earlier in 0..=later {
      clocked_in_first(day, technicians[earlier], technicians[later])
    }
  }
}

// Whether a customer would wait until this minute.
pub spec fn would_stay(visit: Visit, minute: Int) -> Bool {
  minute < 24 * 60 and minute <= visit.arrives + (visit.patience else (24 * 60))
}

pub spec fn is_present(visit: Visit, minute: Int) -> Bool {
  visit.arrives <= minute and would_stay(visit, minute)
}

// Whether a technician is at work, does the customer's service, and is one that she'll have.
pub spec fn suits(day: Day, technician: Size, visit: Visit, minute: Int) -> Bool {
  day.technicians.get(technician) is some(her)
    and her.skills.has(visit.service.name)
    and is_working(day.punches, technician, minute)
    and match visit.kind {
      :ordinary => true
      :request(wanted) | :appointment(wanted) => technician == wanted
    }
}

// Each customer who was seated was there at the time, and got a technician who suited her.
pub spec fn only_seats_suitably(day: Day, salon: Salon) -> Bool {
  every visit_id: Size {
    if salon.seating(visit_id) is some(seated) {
      day.visits.get(visit_id) is some(visit)
        and is_present(visit, seated.ticket.start)
        and suits(day, seated.technician, visit, seated.ticket.start)
    }
  }
}

// What the ticket of a customer who sat down at `start` should say by this minute: the service that
// she came for, and then each change that has come due and that her technician does.
pub spec fn due_ticket(
  day: Day,
  visit_id: Size,
  visit: Visit,
  who: Technician,
  start: Minute,
  minute: Int,
) -> Ticket {
  if minute <= start {
    return Ticket {
      visit: visit_id,
      start,
      end: start + visit.service.minutes,
      service: visit.service,
    }
  }

  after_change(due_ticket(day, visit_id, visit, who, start, minute - 1), who, day.visits, minute)
}

// Takings, who is free and the new book's counts all come from the tickets, so this ties them to
// the day's file.
pub spec fn has_true_tickets(day: Day, salon: Salon, minute: Int) -> Bool {
  every visit_id, visit in day.visits {
    if salon.seating(visit_id) is some(seated) {
      day.technicians.get(seated.technician) is some(who)
        and seated.ticket == due_ticket(day, visit_id, visit, who, seated.ticket.start, minute)
    }
  }
}

pub spec fn was_seated_by(salon: Salon, visit_id: Size, minute: Int) -> Bool {
  salon.seating(visit_id) is some(seated) and seated.ticket.start <= minute
}

// Appointments go first and then walk-ins, each in order of arrival.
pub spec fn place_in_line(day: Day, visit_id: Size) -> Int {
  if day.visits.get(visit_id)?.kind is some(:appointment(_)) {
    visit_id
  } else {
    day.visits.size + visit_id
  }
}

// Whether a technician had a customer when this minute's seating reached `place` in the line. One
// from further back, whom she took later in the same minute, is no excuse.
pub spec fn was_busy(day: Day, salon: Salon, technician: Size, minute: Int, place: Int) -> Bool {
  salon.stations.get(technician) is some(station) and any ticket in station.row.tickets {
    ticket.start <= minute < ticket.end
      and (ticket.start < minute or place_in_line(day, ticket.visit) <= place)
  }
}

// Whether a technician has an appointment before `end` who, as `minute` begins, has neither been
// seated nor given up.
pub spec fn is_booked_before(
  day: Day,
  salon: Salon,
  technician: Size,
  end: Int,
  minute: Int,
) -> Bool {
  any id, other in day.visits {
    other.kind == :appointment(technician)
      and other.arrives < end
      and would_stay(other, minute)
      and not was_seated_by(salon, id, minute - 1)
  }
}

// A seating is held to the appointments that are still expected once its minute is over. One who
// gives up in that very minute was ahead in line, so she had left when the walk-in was offered.
// `nobody_waits_needlessly` covers her.
pub spec fn after_seating(start: Int) -> Int { start + 1 }

// How long it is from this punch to her next, if they're a `break` and a `back`.
pub spec fn break_length(day: Day, at: Int) -> Minutes? {
  first = try day.punches.get(at)
  second = try day.punches[at + 1..].first_where(punch => punch.technician == first.technician)
  if (first.kind, second.kind) is (:start_break, :end_break) {
    second.time - first.time
  } else {
    none
  }
}

pub spec fn is_her_break(day: Day, technician: Size, rest: Break) -> Bool {
  day.punches.get(rest.punch) is some(punch)
    and punch.technician == technician
    and punch.time == rest.due
    and break_length(day, rest.punch) == rest.minutes
}

// With `--protect`, these are all of her breaks that end with `back`, each at its full length.
pub spec fn are_her_breaks(
  day: Day,
  protection: Protection?,
  technician: Size,
  breaks: [Break],
) -> Bool {
  if protection is none { return breaks.is_empty() }

  are_hers = every rest in breaks { is_her_break(day, technician, rest) }
  are_hers and every at, punch in day.punches {
    if punch.technician == technician and break_length(day, at) is not none {
      any rest in breaks { rest.punch == at }
    }
  }
}

pub spec fn lists_every_break(day: Day, salon: Salon) -> Bool {
  every id, station in salon.stations {
    are_her_breaks(day, salon.protection, id, station.time_off.breaks)
  }
}

// Each of my customers has left by the time that my break starts, or sits down once it's over.
pub spec fn keeps_breaks_clear(salon: Salon) -> Bool {
  every station in salon.stations {
    every rest in station.time_off.breaks {
      every ticket in station.row.tickets {
        ticket.end <= rest.start or rest.start + rest.minutes <= ticket.start
      }
    }
  }
}

// A break starts at its punch, or as the one before it ends, or as a customer leaves who sat down
// before its punch.
pub spec fn starts_breaks_promptly(salon: Salon) -> Bool {
  every station in salon.stations {
    breaks = station.time_off.breaks
    every at, rest in breaks {
      rest.start == rest.due
        or (at > 0 and rest.start == breaks[at - 1].start + breaks[at - 1].minutes)
        or any ticket in station.row.tickets {
          ticket.start < rest.due and ticket.end == rest.start
        }
    }
  }
}

pub spec fn was_on_break(salon: Salon, technician: Size, minute: Int) -> Bool {
  salon.stations.get(technician) is some(station)
    and any rest in station.time_off.breaks { rest.start <= minute < rest.start + rest.minutes }
}

// Whether she has an `out` after this minute and before `end`.
pub spec fn clocks_out_before(day: Day, technician: Size, end: Int, minute: Int) -> Bool {
  any punch in day.punches {
    punch.technician == technician and punch.kind is :clock_out and minute < punch.time < end
  }
}

// The position of her first `break` or `out` after this minute.
pub spec fn stop_after(day: Day, technician: Size, minute: Int) -> Int? {
  day.punches.find_where(
    punch => punch.technician == technician
      and punch.time > minute
      and punch.kind is :start_break | :clock_out
  )
}

// Whether a service would run further past her stop than `--protect` allows. At a last call, a
// break that ends with `back` is no limit.
pub spec fn overruns_stop(
  day: Day,
  protection: Protection?,
  technician: Size,
  start: Int,
  end: Int,
  offer: Offer,
) -> Bool {
  protection?.leeway is some(leeway)
    and stop_after(day, technician, start) is some(at)
    and end > day.punches[at].time + leeway
    and (offer is :usual or break_length(day, at) is none)
}

// The rule behind `TimeOff.back_time`: when she'd be back from the breaks that a service would move
// or push, going by the first `count` punches. It's none if the service would move no break.
pub spec fn spec_back_by_punches(
  day: Day,
  technician: Size,
  start: Int,
  end: Int,
  count: Int,
) -> Int? {
  claim (result else end) >= end

  punch = try day.punches.get(count - 1)
  back = spec_back_by_punches(day, technician, start, end, count - 1)
  free_at = back else end
  if punch.technician == technician
      and start < punch.time < free_at
      and break_length(day, count - 1) is some(minutes) {
    free_at + minutes
  } else {
    back
  }
}

// The three limits on starting a walk-in or a request: her technician's next appointment, her stop,
// and the `out` that she has to be back by from a moved break. The appointments that count are
// those still expected as the minute `as_of` begins.
pub spec fn has_time_for(
  day: Day,
  salon: Salon,
  technician: Size,
  visit: Visit,
  start: Int,
  offer: Offer,
  as_of: Int,
) -> Bool {
  if visit.kind is :appointment(_) { return true }

  end = start + visit.service.minutes
  back = if salon.protection is none {
    none
  } else {
    spec_back_by_punches(day, technician, start, end, day.punches.size)
  }

  not is_booked_before(day, salon, technician, back else end, as_of)
    and not overruns_stop(day, salon.protection, technician, start, end, offer)
    and not (back is some(time) and clocks_out_before(day, technician, time, start))
}

// Whether a technician could have started on this customer, when her place in line came up.
pub spec fn could_have_taken(
  day: Day,
  salon: Salon,
  technician: Size,
  visit_id: Size,
  minute: Int,
  offer: Offer,
) -> Bool {
  visit = day.visits.get(visit_id) else return false
  suits(day, technician, visit, minute)
    and not was_on_break(salon, technician, minute)
    and not was_busy(day, salon, technician, minute, place_in_line(day, visit_id))
    and has_time_for(day, salon, technician, visit, minute, offer, as_of: minute)
}

// Whether she gets a last call in this minute, if nobody can take her as usual.
pub spec fn is_due_last_call(salon: Salon, visit: Visit, minute: Int) -> Bool {
  salon.protection?.gives_last_calls == true
    and is_present(visit, minute)
    and not would_stay(visit, minute + 1)
}

// Whether a customer waited through a minute in which some technician could have taken her, or left
// when a last call could have kept her.
pub spec fn waits_needlessly(day: Day, salon: Salon, visit_id: Size, minute: Int) -> Bool {
  day.visits.get(visit_id) is some(visit)
    and is_present(visit, minute)
    and not was_seated_by(salon, visit_id, minute)
    and any technician in 0..day.technicians.size {
      could_have_taken(day, salon, technician, visit_id, minute, :usual)
        or (is_due_last_call(salon, visit, minute)
          and could_have_taken(day, salon, technician, visit_id, minute, :last_call))
    }
}

pub spec fn nobody_waits_needlessly(day: Day, salon: Salon, until: Int) -> Bool {
  every visit_id in 0..day.visits.size {
    every minute in 0..until { not waits_needlessly(day, salon, visit_id, minute) }
  }
}

// No walk-in or request was started who, with the service that she came for, would run into one of
// her technician's appointments. This is SPEC.md's limit, stated with no mention of time off.
pub spec fn leaves_time_for_appointments(day: Day, salon: Salon) -> Bool {
  every visit_id, visit in day.visits {
    if salon.seating(visit_id) is some(seated) and visit.kind is not :appointment(_) {
      start = seated.ticket.start
      end = start + visit.service.minutes
      not is_booked_before(day, salon, seated.technician, end, after_seating(start))
    }
  }
}

pub spec fn offer_taken(last_calls: Set<Size>, visit_id: Size) -> Offer {
  if last_calls.has(visit_id) { :last_call } else { :usual }
}

// Every seating kept to all three limits. So this covers `leaves_time_for_appointments`, and
// without `--protect` it says just the same.
pub spec fn keeps_all_time_limits(day: Day, salon: Salon, last_calls: Set<Size>) -> Bool {
  every visit_id, visit in day.visits {
    if salon.seating(visit_id) is some(seated) {
      start = seated.ticket.start
      offer = offer_taken(last_calls, visit_id)
      has_time_for(day, salon, seated.technician, visit, start, offer, as_of: after_seating(start))
    }
  }
}

// A break that starts late is put down to the last customer who sat down before its punch.
pub spec fn was_moved_for(station: Station, rest: Break, ticket: Ticket) -> Bool {
  ticket.start < rest.due < rest.start
    and every other in station.row.tickets { not ticket.start < other.start < rest.due }
}

// A break that was moved for a walk-in or a request is over by my next appointment and my next
// `out`, unless she stayed longer than the service that she came for. This goes by the breaks as
// they were finally timed, and not by what the book expected when it seated her.
pub spec fn moves_no_break_too_far(day: Day, salon: Salon) -> Bool {
  every visit_id, visit in day.visits {
    if salon.seating(visit_id) is some(seated)
        and visit.kind is not :appointment(_)
        and seated.ticket.end <= seated.ticket.start + visit.service.minutes {
      start = seated.ticket.start
      station = salon.stations[seated.technician]
      every rest in station.time_off.breaks {
        if was_moved_for(station, rest, seated.ticket) {
          back = rest.start + rest.minutes
          not clocks_out_before(day, seated.technician, back, start)
            and not is_booked_before(day, salon, seated.technician, back, after_seating(start))
        }
      }
    }
  }
}

// The worth of the customers that a technician had finished by this minute.
pub spec fn halves_by(salon: Salon, technician: Size, minute: Int) -> Int {
  station = salon.stations.get(technician) else return 0
  station.row.tickets.sum(ticket => if ticket.end <= minute {
    ticket.service.worth.halves
  } else {
    0
  })
}

// Nobody who could have taken this customer had fewer turns than the technician who did, or as
// many and an earlier start to her day.
pub spec fn has_fewest_turns(
  day: Day,
  salon: Salon,
  technician: Size,
  visit_id: Size,
  minute: Int,
  offer: Offer,
) -> Bool {
  every other in 0..day.technicians.size {
    if could_have_taken(day, salon, other, visit_id, minute, offer) {
      hers = halves_by(salon, technician, minute)
      theirs = halves_by(salon, other, minute)
      hers < theirs or (hers == theirs and clocked_in_first(day, technician, other))
    }
  }
}

pub spec fn favors_fewest_turns(day: Day, salon: Salon, last_calls: Set<Size>) -> Bool {
  every visit_id in 0..day.visits.size {
    if salon.seating(visit_id) is some(seated) {
      offer = offer_taken(last_calls, visit_id)
      has_fewest_turns(day, salon, seated.technician, visit_id, seated.ticket.start, offer)
    }
  }
}

pub spec fn had_nobody(day: Day, salon: Salon, visit_id: Size, minute: Int, offer: Offer) -> Bool {
  every technician in 0..day.technicians.size {
    not could_have_taken(day, salon, technician, visit_id, minute, offer)
  }
}

// Whether a customer was about to leave, and nobody could have had her without a last call. The
// technician who took her counts as busy with her, so it has to be her stop that was in the way.
pub spec fn needed_last_call(
  day: Day,
  salon: Salon,
  technician: Size,
  visit_id: Size,
  minute: Int,
) -> Bool {
  day.visits.get(visit_id) is some(visit)
    and is_due_last_call(salon, visit, minute)
    and had_nobody(day, salon, visit_id, minute, :usual)
    and overruns_stop(
      day,
      salon.protection,
      technician,
      minute,
      minute + visit.service.minutes,
      :usual,
    )
}

pub spec fn needs_every_last_call(day: Day, salon: Salon, last_calls: Set<Size>) -> Bool {
  every visit_id: Size {
    if last_calls.has(visit_id) {
      salon.seating(visit_id) is some(seated)
        and needed_last_call(day, salon, seated.technician, visit_id, seated.ticket.start)
    }
  }
}

// A customer has a cause on record if the books differ at all in who had her, when, or for what.
pub spec fn has_every_parting(replay: Replay) -> Bool {
  every visit_id: Size {
    replay.old.seating(visit_id) == replay.new.seating(visit_id) or replay.partings.has(visit_id)
  }
}
