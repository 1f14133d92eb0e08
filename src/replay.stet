// Plays a day a minute at a time, in two salons side by side. They have the same customers and the
// same attendance, but the old book runs one and the new book the other.
part break_proofs, replay_proofs

import ./attendance
import ./causes { Parting }
import ./day { Day, Minute, Visit, minutes_per_day }
import ./old_book { Tally, TurnBook }
import ./old_turns
import ./row { Ticket }
import ./rules
import ./salon { Appointment, Offer, Salon, Station, is_booked }
import ./time_off { Protection }

// `partings` has each visit that the books didn't give to the same technician at the same time.
// `last_calls` has each visit that the new book seated at a last call.
// `old_tallies` has the old book's rows at the end of the day.
pub data Replay {
  old: Salon,
  new: Salon,
  partings: Map<Size, Parting> = Map(),
  last_calls: Set<Size> = Set(),
  old_tallies: List<Tally> = [],
}

// What's needed while the day is under way. `waiting` has the customers who are waiting in either
// salon, in the order that they're offered.
type Desk {
  book: TurnBook,
  replay: Replay,
  on_floor: List<Size> = [],
  waiting: List<Size> = [],
  punches_done: Size = 0,
  arrivals_done: Size = 0,
}

// The new book only honors time off if it's given `protection`, and the old book never does.
pub fn play(day: Day, protection: Protection? = none) -> Replay {
  // In neither book is a technician given a customer on a break or while clocked out, or one whose
  // service she doesn't do, or one who asked for or booked someone else.
  claim if succeeds {
    rules.only_seats_suitably(day, result.old) and rules.only_seats_suitably(day, result.new)
  }

  // In the new book, no customer waits through a minute in which a technician could have taken her,
  // but sat idle or took someone from behind her in line. Nor does she leave when a last call could
  // have kept her.
  claim if succeeds {
    rules.nobody_waits_needlessly(day, result.new, until: 24 * 60)
  }

  // And there, a walk-in only goes to someone who can finish before her next appointment, and never
  // past someone who could have taken her and had fewer turns, or as many and clocked in first.
  claim if succeeds { rules.leaves_time_for_appointments(day, result.new) }
  claim if succeeds {
    rules.favors_fewest_turns(day, result.new, result.last_calls)
  }

  // In both, a customer is timed and charged for the service that she came for, with each change
  // that her technician could make.
  claim if succeeds {
    rules.has_true_tickets(day, result.old, rules.last_minute_to_play)
      and rules.has_true_tickets(day, result.new, rules.last_minute_to_play)
  }

  // With `protection`, the new book gives each break whole, with no customer, and as soon as it
  // can.
  claim if succeeds {
    result.new.protection == protection and rules.lists_every_break(day, result.new)
  }

  claim if succeeds { rules.keeps_breaks_clear(result.new) }
  claim if succeeds { rules.starts_breaks_promptly(result.new) }

  // No walk-in runs into an appointment. With `protection`, nor does she run too far past a stop,
  // or have her technician back too late from a break.
  claim if succeeds {
    rules.keeps_all_time_limits(day, result.new, result.last_calls)
  }

  // So no walk-in or request costs me part of a break, or moves one into an appointment.
  claim if succeeds { rules.moves_no_break_too_far(day, result.new) }

  // There are only last calls if they were asked for, and none takes a customer from someone who
  // could have had her without it.
  claim if succeeds {
    rules.needs_every_last_call(day, result.new, result.last_calls)
  }

  // Every turn that differs has a cause.
  claim if succeeds { rules.has_every_parting(result) }

  var desk = Desk {
    book: TurnBook.open(day.technicians),
    replay: Replay { old: Salon(day), new: Salon(day, protection) },
  }

  for now in 0..minutes_per_day {
    invariant desk.replay.is_sound(day, now) and desk.replay.has_no_ticket_after(now - 1)
    invariant desk.replay.has_true_tickets(day, now - 1)
    invariant desk.replay.new.protection == protection
      and all_have_settled_breaks(desk.replay.new, now - 1)
    invariant desk.has_floor_at(day, now - 1)
    invariant desk.has_greeted(day, now - 1) and desk.has_line_at(day, now)

    desk.replay.change_services(day, now)
    desk.record_punches(day, now)
    desk.replay.move_breaks(day, now)
    desk.greet_arrivals(day, now)
    desk.serve_waiting(day, now)
  }

  // Nobody is seated after midnight, but someone in a chair can still change her mind, or hold up a
  // break.
  for now in minutes_per_day..2 * minutes_per_day {
    invariant desk.replay.is_sound(day, now) and desk.replay.has_no_ticket_after(now - 1)
    invariant desk.replay.has_true_tickets(day, now - 1)
    invariant desk.replay.new.protection == protection
      and all_have_settled_breaks(desk.replay.new, now - 1)

    desk.replay.change_services(day, now)
    desk.replay.move_breaks(day, now)
  }

  proof looking_ahead_is_enough(day, desk.replay.new, desk.replay.last_calls)
  desk.replay.old_tallies = old_turns.tallies(desk.book, day)
  desk.replay
}

fn Replay.change_services(edit self, day: Day, now: Int) {
  proved require @is_sound(day, now) and @has_no_ticket_after(now - 1)
  proved require @has_true_tickets(day, now - 1) and all_have_settled_breaks(@new, now - 1)
  claim all_have_settled_breaks(@new, now - 1)
  claim @is_sound(day, now) and @has_no_ticket_after(now - 1) and @has_true_tickets(day, now)
  claim every id: Size { @new.has_seated(id) == (old @new).has_seated(id) }

  // The changes that are due are made in both salons.
  claim every id in 0..day.technicians.size {
    @old.stations[id].is_after_change((old @old).stations[id], day.visits, now)
      and @new.stations[id].is_after_change((old @new).stations[id], day.visits, now)
  }

  @old.change_services(day.visits, now)
  @new.change_services(day.visits, now)
  proof changes_keep_breaks(day, @new, old @new, now)
  proof the_past_stands(day, @new, old @new, now - 1)
}

fn Replay.move_breaks(edit self, day: Day, now: Int) {
  proved require @is_sound(day, now) and @has_no_ticket_after(now - 1)
  proved require @has_true_tickets(day, now) and all_have_settled_breaks(@new, now - 1)
  claim @is_sound(day, now) and @has_no_ticket_after(now - 1) and @has_true_tickets(day, now)
  claim all_have_settled_breaks(@new, now)

  @new.move_breaks(now)
  prove every id in 0..@new.stations.size { has_settled_breaks(@new.stations[id], now) } by {
    moving_settles_breaks(@new.stations[id], (old @new).stations[id], now)
  }

  proof the_past_stands(day, @new, old @new, now - 1)
}

fn Desk.record_punches(edit self, day: Day, now: Minute) {
  proved require @has_floor_at(day, now - 1)
  claim if succeeds { @has_floor_at(day, now) }

  while day.punches.get(@punches_done) is some(punch) and punch.time == now {
    // Python's sheet is checked a punch at a time, so it agrees with all the punches so far.
    invariant every id in 0..day.technicians.size {
      @on_floor.has(id) == rules.is_working(day.punches[..@punches_done], id, now)
    }

    @on_floor = attendance.record(edit @book, day, punch, @on_floor)
    @punches_done += 1
  }
}

fn Desk.greet_arrivals(edit self, day: Day, now: Minute) {
  proved require @has_greeted(day, now - 1) and @has_line_at(day, now)
  claim @has_greeted(day, now) and @has_line_at(day, now)

  while day.visits.get(@arrivals_done) is some(visit) and visit.arrives == now {
    // Appointments go ahead of all the walk-ins.
    place = if visit.kind is :appointment(_) {
      @waiting.count(other => day.visits[other].kind is :appointment(_))
    } else {
      @waiting.size
    }

    @waiting.insert(place, @arrivals_done)
    @arrivals_done += 1
  }
}

// A customer whom nobody can take doesn't hold up those behind her.
fn Desk.serve_waiting(edit self, day: Day, now: Minute) {
  proved require @replay.is_sound(day, now) and @replay.has_no_ticket_after(now - 1)
  proved require @has_floor_at(day, now) and @has_greeted(day, now) and @has_line_at(day, now)
  proved require @replay.has_true_tickets(day, now) and all_have_settled_breaks(@replay.new, now)
  claim if succeeds {
    @replay.is_sound(day, now + 1)
      and @replay.has_no_ticket_after(now)
      and @replay.has_true_tickets(day, now)
  }

  claim if succeeds { @has_line_at(day, now + 1) }
  claim if succeeds { all_have_settled_breaks(@replay.new, now) }

  line = replace(edit @waiting, [])
  for at, visit_id in line {
    invariant @replay.is_sound(day, now) and @replay.has_no_ticket_after(now)
    invariant @replay.has_true_tickets(day, now) and all_have_settled_breaks(@replay.new, now)
    invariant @has_no_stray_in_line(day, now + 1) and is_in_order(day, @waiting)
    invariant every id in @waiting { line[..at].has(id) }
    invariant every next in at..line.size {
      has_seated_only_those_ahead(day, @replay.new, line[next], now)
    }

    invariant every id, each in day.visits {
      if rules.is_present(each, now) and not @replay.new.has_seated(id) {
        line[at..].has(id) or @has_dealt_with(day, id, each, now)
      }
    }

    visit = day.visits[visit_id]
    spec before = @replay.new
    @offer(day, visit_id, now)
    proof the_past_stands(day, @replay.new, before, now)

    if visit.leaves() == now {
      spec offered = @replay.new
      @replay.old.stop_expecting(visit_id, visit)
      @replay.new.stop_expecting(visit_id, visit)
      proof the_past_stands(day, @replay.new, offered, now)
    } else if not (@replay.old.has_seated(visit_id) and @replay.new.has_seated(visit_id)) {
      @waiting.push(visit_id)
    }
  }
}

// Offers a customer to each book that hasn't seated her yet.
fn Desk.offer(edit self, day: Day, visit_id: Size, now: Minute) {
  proved require @replay.is_sound(day, now) and @replay.has_no_ticket_after(now)
  proved require @has_floor_at(day, now) and @replay.has_true_tickets(day, now)
  proved require day.visits.get(visit_id) is some(visit) and rules.is_present(visit, now)
  proved require has_seated_only_those_ahead(day, @replay.new, visit_id, now)
  proved require all_have_settled_breaks(@replay.new, now)
  claim every id: Size {
    id == visit_id or @replay.new.seating(id) == (old @replay.new).seating(id)
  }

  claim if succeeds {
    @replay.is_sound(day, now) and @replay.has_no_ticket_after(now)
  }

  claim if succeeds { @replay.has_true_tickets(day, now) }
  claim if succeeds { all_have_settled_breaks(@replay.new, now) }
  claim if succeeds { continues(day, @replay.new, old @replay.new, now) }
  claim if succeeds { not rules.waits_needlessly(day, @replay.new, visit_id, now) }
  claim every id: Size {
    every each: Appointment {
      if @replay.new.expects(id, each) { (old @replay.new).expects(id, each) }
    }
  }

  visit = day.visits[visit_id]
  waits_in_old = not @replay.old.has_seated(visit_id)
  waits_in_new = not @replay.new.has_seated(visit_id)
  old_pick = if waits_in_old {
    old_turns.assign(edit @book, day, @replay.old, visit, @on_floor, now)
  } else {
    none
  }

  (new_pick, offer) = if waits_in_new { @ask_new_book(day, visit_id, now) } else { (none, :usual) }

  if waits_in_old
      and waits_in_new
      and causes.find(day, visit, @replay.old, old_pick, @replay.new, new_pick, offer, now)
        is some(cause) {
    @replay.partings[visit_id] = Parting { time: now, cause }
  }

  if old_pick is some(pick) { @replay.old.seat(visit_id, visit, pick.technician, now) }
  if new_pick is some(technician) {
    proof is_owed_no_break(@replay.new.stations[technician], now)
    @replay.new.seat(visit_id, visit, technician, now)
    if offer is :last_call { @replay.last_calls.add(visit_id) }
    proof fair_pick_keeps_rules(day, @replay, old @replay, visit_id, technician, now, offer)
  }

  proof the_past_stands(day, @replay.new, old @replay.new, now)
}

// Returns the new book's pick, and the last offer that it made.
fn Desk.ask_new_book(self, day: Day, visit_id: Size, now: Minute) -> (Size?, Offer) {
  proved require day.visits.get(visit_id) is some(visit) and rules.is_present(visit, now)
  proved require has_seated_only_those_ahead(day, @replay.new, visit_id, now)
  proved require @replay.is_sound(day, now) and @replay.has_no_ticket_after(now)
  proved require @has_floor_at(day, now)
  claim if result.0 is some(chosen) {
    @on_floor.has(chosen)
      and @replay.new.may_take(chosen, day.visits[visit_id], now, result.1)
      and is_fair_pick(day, @replay.new, visit_id, chosen, now, result.1)
  } else {
    not rules.waits_needlessly(day, @replay.new, visit_id, now)
  }

  pick = @pick_by_new_book(day, visit_id, now, :usual)
  gives_last_calls = @replay.new.protection?.gives_last_calls else false
  if pick is none and gives_last_calls and day.visits[visit_id].leaves() == now {
    return (@pick_by_new_book(day, visit_id, now, :last_call), :last_call)
  }

  (pick, :usual)
}

// Restates `whose_turn`'s claims in the terms of the whole day's rules.
fn Desk.pick_by_new_book(self, day: Day, visit_id: Size, now: Minute, offer: Offer) -> Size? {
  proved require visit_id < day.visits.size
    and has_seated_only_those_ahead(day, @replay.new, visit_id, now)
  proved require @replay.is_sound(day, now) and @replay.has_no_ticket_after(now)
  proved require @has_floor_at(day, now)
  spec as_of = rules.after_seating(now)
  claim if result is some(chosen) {
    @on_floor.has(chosen)
      and @replay.new.may_take(chosen, day.visits[visit_id], now, offer)
      and rules.has_fewest_turns(day, @replay.new, chosen, visit_id, now, offer)
      and rules.has_time_for(day, @replay.new, chosen, day.visits[visit_id], now, offer, as_of)
  } else {
    rules.had_nobody(day, @replay.new, visit_id, now, offer) and every id in @on_floor {
      not @replay.new.may_take(id, day.visits[visit_id], now, offer)
    }
  }

  visit = day.visits[visit_id]
  proof nobody_is_overlooked(day, @replay, visit_id, now, offer)
  proof nobody_is_rushed(day, @replay.new, visit, now, offer)
  proof free_counts_are_final(@replay.new, visit, now, offer)
  @replay.new.whose_turn(visit, @on_floor, now, offer)
}
