// What's true of the new book's breaks partway through a day, and why each step keeps it so.
part of replay

// Her breaks have been settled up to this minute. The later ones may still be put off.
spec fn has_settled_breaks(station: Station, minute: Int) -> Bool {
  breaks = station.time_off.breaks
  are_clear = every rest in breaks {
    every ticket in station.row.tickets {
      rest.start + rest.minutes <= ticket.start
        or (ticket.start < rest.due and (ticket.end <= rest.start or minute < rest.start))
    }
  }

  are_clear and every at, rest in breaks {
    rest.start == rest.due
      or (at > 0 and rest.start == breaks[at - 1].start + breaks[at - 1].minutes)
      or (rest.start <= minute + 1 and any ticket in station.row.tickets {
        ticket.start < rest.due and rest.start <= ticket.end
      })
  }
}

spec fn all_have_settled_breaks(salon: Salon, minute: Int) -> Bool {
  every station in salon.stations { has_settled_breaks(station, minute) }
}

proof fn changes_keep_breaks(day: Day, after: Salon, before: Salon, now: Int) {
  require all_have_settled_breaks(before, now - 1) and after.stations.size == before.stations.size
  require every id, station in after.stations {
    station.is_after_change(before.stations[id], day.visits, now)
  }

  claim all_have_settled_breaks(after, now - 1)
}

proof fn moving_settles_breaks(after: Station, before: Station, now: Int) {
  require has_settled_breaks(before, now - 1) and after.is_after_moving_breaks(before, now)
  require every ticket in before.row.tickets { ticket.start < now }

  claim has_settled_breaks(after, now)
}

// Someone who has no customer and isn't on a break has had every break that has come due.
proof fn is_owed_no_break(station: Station, now: Int) {
  require has_settled_breaks(station, now)
  require every ticket in station.row.tickets { ticket.end <= now }
  require every rest in station.time_off.breaks {
    not rest.start <= now < rest.start + rest.minutes
  }

  claim every rest in station.time_off.breaks { now < rest.due or rest.start + rest.minutes <= now }
}
