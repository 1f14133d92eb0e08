// Adds up the time off that each book costs the salon's technicians.
import ./day { Day, Punch }
import ./replay { Replay }
import ./row { Ticket }
import ./time_off { Break }

pub data Totals { break_minutes: Int = 0, late_minutes: Int = 0 }

pub data LostTime { old: Totals, new: Totals }

// Returns none unless the day was played with `--protect`.
pub fn of_salon(day: Day, replay: Replay) -> LostTime? {
  if replay.new.protection is none { return none }

  var lost = LostTime { old: Totals {}, new: Totals {} }
  for id, station in replay.new.stations {
    punches = day.punches.filter(punch => punch.technician == id)
    moved = station.time_off.breaks
    lost.old.add(punches, replay.old.stations[id].row.tickets, moved.map(rest => rest.as_punched()))
    lost.new.add(punches, station.row.tickets, moved)
  }

  lost
}

// Adds one technician's day.
fn Totals.add(edit self, punches: [Punch], tickets: [Ticket], breaks: [Break]) {
  for rest in breaks {
    for minute in rest.start..rest.end() {
      has_customer = tickets.any(ticket => ticket.start <= minute < ticket.end)
      if has_customer or is_clocked_out(punches, minute) { @break_minutes += 1 }
    }
  }

  for ticket in tickets {
    for minute in ticket.start..ticket.end {
      if is_clocked_out(punches, minute) { @late_minutes += 1 }
    }
  }
}

fn is_clocked_out(her_punches: [Punch], minute: Int) -> Bool {
  her_punches.last_where(punch => punch.time <= minute)?.kind is none | some(:clock_out)
}
