// A slow and obvious version of each book, written from README.md. It calls nothing of the
// program's or of Python's, plays one book at a time, and recounts everything from its jobs.
import ./day { Day, Punch, Service, Usd }

pub type Book = old_book | new_book

pub data Job { visit: Int, technician: Int, start: Int, end: Int, service: Service }

// A technician was passed over for this visit, either on a break or for a skill.
pub data Miss { visit: Int, technician: Int, on_break: Bool }

// A break that has started. `punch` is the position of its `break`.
pub data Rest { punch: Int, technician: Int, start: Int, end: Int }

// `jobs` is in the order that the customers were seated. Only the new book is given `protect`.
// `last_calls` has the visit and the minute of each, whether or not it seated her.
pub data Model {
  day: Day,
  book: Book,
  protect: Int?,
  jobs: List<Job> = [],
  missed: List<Miss> = [],
  rests: List<Rest> = [],
  last_calls: List<(Int, Int)> = [],
}

pub fn play(day: Day, book: Book, protect: Int? = none, gives_last_calls: Bool = false) -> Model {
  var model = Model { day, book, protect }
  for now in 0..3 * 24 * 60 {
    model.change_services(now)
    model.start_breaks(now)
    is_quiet = model.jobs.all(job => job.end <= now) and model.rests.all(rest => rest.end <= now)
    if now >= 24 * 60 and is_quiet { break }

    for is_booked in [true, false] {
      for id, visit in day.visits {
        if visit.arrives <= now
            and (visit.kind is :appointment(_)) == is_booked
            and model.is_still_to_seat(id, now) {
          model.try_to_seat(id, now)
          if gives_last_calls and model.is_about_to_leave(id, now) {
            model.last_calls.push((id, now))
            model.try_to_seat(id, now)
          }
        }
      }
    }
  }

  model
}

fn Model.change_services(edit self, now: Int) {
  for edit job in @jobs {
    if now >= job.end { continue }
    for change in @day.visits[job.visit].changes {
      if now == job.start + change.after
          and @day.technicians[job.technician].skills.has(change.service.name) {
        job.service = change.service
        job.end = max(now, job.start + change.service.minutes)
      }
    }
  }
}

fn Model.start_breaks(edit self, now: Int) {
  for at, punch in @day.punches {
    if punch.time > now { continue }
    length = @break_length(at) else continue
    if @rests.any(rest => rest.punch == at) { continue }

    technician = punch.technician
    is_ready = not @has_customer(technician, now) and @rest_at(technician, now) is none
    if @protect is none or is_ready {
      @rests.push(Rest { punch: at, technician, start: now, end: now + length })
    }
  }
}

fn Model.break_length(self, at: Int) -> Int? {
  punch = @day.punches[at]
  if punch.kind is not :start_break { return none }
  for later in @day.punches[at..] {
    if later.technician != punch.technician { continue }
    if later.kind is :clock_out { return none }
    if later.kind is :end_break { return later.time - punch.time }
  }

  none
}

pub fn Model.has_customer(self, technician: Int, now: Int) -> Bool {
  @jobs.any(job => job.technician == technician and job.start <= now < job.end)
}

pub fn Model.rest_at(self, technician: Int, now: Int) -> Rest? {
  @rests.first_where(rest => rest.technician == technician and rest.start <= now < rest.end)
}

fn Model.is_still_to_seat(self, id: Int, now: Int) -> Bool {
  visit = @day.visits[id]
  now < 24 * 60
    and now <= visit.arrives + (visit.patience else (24 * 60))
    and not @jobs.any(job => job.visit == id)
}

fn Model.is_about_to_leave(self, id: Int, now: Int) -> Bool {
  @is_still_to_seat(id, now) and not @is_still_to_seat(id, now + 1)
}

fn Model.try_to_seat(edit self, id: Int, now: Int) {
  visit = @day.visits[id]
  var in_line = List<Int>()
  for punch in @day.punches {
    if punch.time <= now { in_line.push_unique(punch.technician) }
  }

  var passed_over = List<Miss>()
  for technician in in_line.sorted_by(each => @halves(each)) {
    punch = @day.punches.last_where(each => each.technician == technician and each.time <= now)
      else panic("she has clocked in")
    if visit.kind is :request(wanted) | :appointment(wanted) and wanted != technician { continue }
    if punch.kind is :clock_out { continue }
    if @jobs.any(job => job.technician == technician and job.end > now) { continue }
    if @book is :new_book
        and visit.kind is not :appointment(_)
        and @appointment_before(technician, now + visit.service.minutes, now) is not none {
      continue
    }

    if @protect is not none and @rest_at(technician, now) is not none { continue }
    if @stop_in_the_way(technician, id, now) is not none { continue }
    if @back_from_moved_break(technician, id, now) is some(back)
        and (@appointment_before(technician, back, now) is not none
          or @out_before(technician, back, now) is not none) {
      continue
    }

    if punch.kind is :start_break
        or not @day.technicians[technician].skills.has(visit.service.name) {
      passed_over.push(Miss { visit: id, technician, on_break: punch.kind is :start_break })
      continue
    }

    @missed.extend(passed_over)
    @jobs.push(Job {
      visit: id,
      technician,
      start: now,
      end: now + visit.service.minutes,
      service: visit.service,
    })

    return
  }
}

// Returns her next appointment, if that's before `end`.
pub fn Model.appointment_before(self, technician: Int, end: Int, now: Int) -> Int? {
  for id, visit in @day.visits {
    if visit.kind is :appointment(booked)
        and booked == technician
        and visit.arrives < end
        and @is_still_to_seat(id, now) {
      return id
    }
  }

  none
}

// Returns the position of her first `break` or `out` after this minute.
fn Model.stop(self, technician: Int, now: Int) -> Int? {
  @day.punches.find_where(
    punch => punch.technician == technician
      and punch.time > now
      and punch.kind is :start_break | :clock_out
  )
}

pub fn Model.stop_in_the_way(self, technician: Int, id: Int, now: Int) -> Punch? {
  allowed = try @protect
  visit = @day.visits[id]
  if visit.kind is :appointment(_) { return none }
  at = try @stop(technician, now)
  if @last_calls.has((id, now)) and @break_length(at) is not none { return none }
  punch = @day.punches[at]
  if now + visit.service.minutes - punch.time > allowed { punch } else { none }
}

// Times all her breaks to come as if she took this walk-in or request, and returns the end of the
// last that would start late.
pub fn Model.back_from_moved_break(self, technician: Int, id: Int, now: Int) -> Int? {
  visit = @day.visits[id]
  if @protect is none or visit.kind is :appointment(_) { return none }
  var free_at = now + visit.service.minutes, late_ends = List<Int>()
  for at, punch in @day.punches {
    if punch.technician != technician or punch.time <= now { continue }
    length = @break_length(at) else continue
    start = max(punch.time, free_at)
    free_at = start + length
    if start != punch.time { late_ends.push(free_at) }
  }

  late_ends.max()
}

// Returns the time of her next `out`, if that's before `end`.
pub fn Model.out_before(self, technician: Int, end: Int, now: Int) -> Int? {
  @day.punches.first_where(
    punch => punch.technician == technician and punch.kind is :clock_out and now < punch.time < end
  )?.time
}

pub fn Model.halves(self, technician: Int) -> Int {
  hers = @jobs.filter(job => job.technician == technician)
  if @book is :new_book {
    return hers.sum(job => if job.service.worth is :half_turn { 1 } else { 2 })
  }

  written = hers.map(job => @day.visits[job.visit]).filter(visit => visit.kind is :ordinary)
  small = written.count(visit => visit.service.worth is :half_turn)
  2 * (written.size - small + small / 2 + @missed.count(miss => miss.technician == technician))
}

pub fn Model.job(self, visit: Int) -> Job? { @jobs.first_where(job => job.visit == visit) }

pub fn Model.earned_by(self, technician: Int) -> Usd {
  @jobs.filter(job => job.technician == technician).sum(job => job.service.price)
}

// Winds the day back to when a customer was offered at `now`. A job that was under way then keeps
// the service and the end that it came to have.
pub fn Model.when_offered(self, visit: Int, now: Int) -> Model {
  jobs = @jobs.filter(job => (job.start, @place_in_line(job.visit)) < (now, @place_in_line(visit)))
  missed = @missed.filter(miss => jobs.any(job => job.visit == miss.visit))
  Model { ..self, jobs, missed }
}

fn Model.place_in_line(self, visit: Int) -> Int {
  if @day.visits[visit].kind is :appointment(_) { visit } else { @day.visits.size + visit }
}
