// What's true of the new book's breaks partway through a day, and why each step keeps it so.
part of replay

// Her breaks have been settled up to this minute. The later ones may still be put off.
spec fn has_settled_breaks(station: Station, minute: Int) -> Bool {
  breaks = station.time_off.breaks
  are_clear = every rest in breaks {
    every ticket in station.row.tickets {
      rest.start + rest.minutes <= ticket.start
        or (ticket.start < rest.due and (ticket.end <= rest.start or minute < rest.start))
    }
  }

  are_clear and every at, rest in breaks {
    rest.start == rest.due
      or (at > 0 and rest.start == breaks[at - 1].start + breaks[at - 1].minutes)
      or (rest.start <= minute + 1 and any ticket in station.row.tickets {
        ticket.start < rest.due and rest.start <= ticket.end
      })
  }
}

spec fn all_have_settled_breaks(salon: Salon, minute: Int) -> Bool {
  every station in salon.stations { has_settled_breaks(station, minute) }
}

proof fn changes_keep_breaks(day: Day, after: Salon, before: Salon, now: Int) {
  require all_have_settled_breaks(before, now - 1) and after.stations.size == before.stations.size
  require every id, station in after.stations {
    station.is_after_change(before.stations[id], day.visits, now)
  }

  claim all_have_settled_breaks(after, now - 1)
}

proof fn moving_settles_breaks(after: Station, before: Station, now: Int) {
  require has_settled_breaks(before, now - 1) and after.is_after_moving_breaks(before, now)
  require every ticket in before.row.tickets { ticket.start < now }

  claim has_settled_breaks(after, now)
}

// Someone who has no customer and isn't on a break has had every break that has come due.
proof fn is_owed_no_break(station: Station, now: Int) {
  require has_settled_breaks(station, now)
  require every ticket in station.row.tickets { ticket.end <= now }
  require every rest in station.time_off.breaks {
    not rest.start <= now < rest.start + rest.minutes
  }

  claim every rest in station.time_off.breaks { now < rest.due or rest.start + rest.minutes <= now }
}

// She isn't back any sooner for looking at more punches.
proof fn back_only_grows(day: Day, technician: Size, start: Int, end: Int, fewer: Int, more: Int) {
  require 0 <= fewer <= more <= day.punches.size
  decreases more

  claim if rules.spec_back_by_punches(day, technician, start, end, fewer) is some(sooner) {
    rules.spec_back_by_punches(day, technician, start, end, more) is some(later) and sooner <= later
  }

  if fewer < more {
    back_only_grows(day, technician, start, end, fewer, more - 1)
  }
}

// A break that was moved for a customer who left by `end` is over by the time that was foreseen.
proof fn was_foreseen(day: Day, salon: Salon, id: Size, ticket: Ticket, end: Int, at: Int) {
  require rules.lists_every_break(day, salon)
    and all_have_settled_breaks(salon, rules.last_minute_to_play)
  require id < salon.stations.size

  spec station = salon.stations[id]
  spec breaks = station.time_off.breaks

  require station.row.tickets.has(ticket) and ticket.end <= end
  require 0 <= at < breaks.size and rules.was_moved_for(station, breaks[at], ticket)
  decreases at

  claim rules.spec_back_by_punches(day, id, ticket.start, end, breaks[at].punch + 1) is some(back)
    and breaks[at].start + breaks[at].minutes <= back

  if end < breaks[at].start {
    // The customer had left, so it waited for the break before it, which was moved for her too.
    prove at > 0 and rules.was_moved_for(station, breaks[at - 1], ticket)
    was_foreseen(day, salon, id, ticket, end, at - 1)
    back_only_grows(day, id, ticket.start, end, breaks[at - 1].punch + 1, breaks[at].punch)
  }
}

proof fn looking_ahead_is_enough(day: Day, salon: Salon, last_calls: Set<Size>) {
  require rules.lists_every_break(day, salon)
    and all_have_settled_breaks(salon, rules.last_minute_to_play)
  require rules.keeps_all_time_limits(day, salon, last_calls)

  claim rules.moves_no_break_too_far(day, salon)

  prove every id, station in salon.stations {
    every ticket in station.row.tickets {
      every end: Int {
        every at, rest in station.time_off.breaks {
          if ticket.end <= end and rules.was_moved_for(station, rest, ticket) {
            rules.spec_back_by_punches(day, id, ticket.start, end, day.punches.size) is some(back)
              and rest.start + rest.minutes <= back
          }
        }
      }
    }
  } by {
    was_foreseen(day, salon, id, ticket, end, at)
    back_only_grows(day, id, ticket.start, end, rest.punch + 1, day.punches.size)
  }
}
