// NOTES.md's rules, said of a day's file and of the tickets that a book wrote for it. They don't
// mention the attendance sheet, the waiting line or the lists of appointments, so a slip in keeping
// one of those can't hide here. Only claims use them.
import ./day { Day, Punch, Visit }
import ./salon { Salon }

// Whether her latest punch by this minute put her to work.
pub spec fn is_working(punches: [Punch], technician: Size, minute: Int) -> Bool {
  punches.last_where(punch => punch.technician == technician and punch.time <= minute)?.kind
    is some(:clock_in | :end_break)
}

// Whether a customer has come and hasn't yet given up.
pub spec fn is_present(visit: Visit, minute: Int) -> Bool {
  visit.arrives <= minute < 24 * 60 and minute <= visit.arrives + (visit.patience else (24 * 60))
}

// Whether a technician is at work, does the customer's service, and is one that she'll have.
pub spec fn suits(day: Day, technician: Size, visit: Visit, minute: Int) -> Bool {
  day.technicians.get(technician) is some(her)
    and her.skills.has(visit.service.name)
    and is_working(day.punches, technician, minute)
    and match visit.kind {
      :ordinary => true
      :request(wanted) | :appointment(wanted) => technician == wanted
    }
}

// Each customer who was seated was there at the time, and got a technician who suited her.
pub spec fn only_seats_suitably(day: Day, salon: Salon) -> Bool {
  every visit_id: Size {
    if salon.seating(visit_id) is some(seated) {
      day.visits.get(visit_id) is some(visit)
        and is_present(visit, seated.ticket.start)
        and suits(day, seated.technician, visit, seated.ticket.start)
    }
  }
}
