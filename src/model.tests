// A slow and obvious version of each book, written from README.md. It calls nothing of the
// program's or of Python's, plays one book at a time, and recounts everything from its jobs.
import ./day { Day, Service }

pub type Book = old_book | new_book

pub data Job { visit: Int, technician: Int, start: Int, end: Int, service: Service }

// `missed` has a technician once for each turn that she lost by being passed over.
pub data Model { day: Day, book: Book, jobs: List<Job> = [], missed: List<Int> = [] }

pub fn play(day: Day, book: Book) -> Model {
  var model = Model { day, book }
  last_end = 24 * 60 + 200  // The tests' services are shorter than 200 minutes.
  for now in 0..last_end {
    model.change_services(now)
    for is_booked in [true, false] {
      for id, visit in day.visits {
        if visit.arrives <= now
            and (visit.kind is :appointment(_)) == is_booked
            and model.is_still_to_seat(id, now) {
          model.try_to_seat(id, now)
        }
      }
    }
  }

  model
}

fn Model.change_services(edit self, now: Int) {
  for edit job in @jobs {
    if now >= job.end { continue }
    for change in @day.visits[job.visit].changes {
      if now == job.start + change.after
          and @day.technicians[job.technician].skills.has(change.service.name) {
        job.service = change.service
        job.end = max(now, job.start + change.service.minutes)
      }
    }
  }
}

fn Model.is_still_to_seat(self, id: Int, now: Int) -> Bool {
  visit = @day.visits[id]
  now < 24 * 60
    and now <= visit.arrives + (visit.patience else (24 * 60))
    and not @jobs.any(job => job.visit == id)
}

fn Model.try_to_seat(edit self, id: Int, now: Int) {
  visit = @day.visits[id]
  var in_line = List<Int>()
  for punch in @day.punches {
    if punch.time <= now { in_line.push_unique(punch.technician) }
  }

  var passed_over = List<Int>()
  for technician in in_line.sorted_by(each => @halves(each)) {
    punch = @day.punches.last_where(each => each.technician == technician and each.time <= now)
      else panic("she has clocked in")
    if visit.kind is :request(wanted) | :appointment(wanted) and wanted != technician { continue }
    if punch.kind is :clock_out { continue }
    if @jobs.any(job => job.technician == technician and job.end > now) { continue }
    if @book is :new_book
        and visit.kind is not :appointment(_)
        and @has_appointment_before(technician, now + visit.service.minutes, now) {
      continue
    }

    if punch.kind is :start_break
        or not @day.technicians[technician].skills.has(visit.service.name) {
      passed_over.push(technician)
      continue
    }

    @missed.extend(passed_over)
    @jobs.push(Job {
      visit: id,
      technician,
      start: now,
      end: now + visit.service.minutes,
      service: visit.service,
    })

    return
  }
}

fn Model.has_appointment_before(self, technician: Int, end: Int, now: Int) -> Bool {
  for id, visit in @day.visits {
    if visit.kind is :appointment(booked)
        and booked == technician
        and visit.arrives < end
        and @is_still_to_seat(id, now) {
      return true
    }
  }

  false
}

pub fn Model.halves(self, technician: Int) -> Int {
  hers = @jobs.filter(job => job.technician == technician)
  if @book is :new_book {
    return hers.sum(job => if job.service.worth is :half_turn { 1 } else { 2 })
  }

  written = hers.map(job => @day.visits[job.visit]).filter(visit => visit.kind is :ordinary)
  small = written.count(visit => visit.service.worth is :half_turn)
  2 * (written.size - small + small / 2 + @missed.count(each => each == technician))
}
