// One technician's customers for the day, and her count of turns by the new rules.
import ./day { Minute, Service }

// The technician is free again at `end`.
pub data Ticket { visit: Size, start: Minute, end: Int, service: Service }

// The same customer, who sat down at the same time, with another service.
pub spec fn Ticket.changed_to(self, service: Service, now: Int) -> Ticket {
  Ticket { ..self, service, end: max(@start + service.minutes, now) }
}

pub type Row { pub readonly tickets: List<Ticket> = [], pub readonly halves: Int = 0 }
  // Her count is the customers that she's had and nothing else, so being passed over can't add to
  // it.
  claim @halves == @tickets.sum(ticket => ticket.service.worth.halves)

  // She never has two customers at once.
  claim every ticket in @tickets { ticket.start < ticket.end }
  claim every later in 0..@tickets.size {
    every earlier in 0..later { @tickets[earlier].end <= @tickets[later].start }
  }

  // No service lasts more than a day, so every chair is empty by the end of the next.
  claim every ticket in @tickets { ticket.end <= ticket.start + 24 * 60 }

pub fn Row.new() -> Row { Row {} }

// Returns the ticket of the customer who keeps her from taking another one now.
pub fn Row.in_chair(self, now: Int) -> read Ticket? {
  claim (result is none) == every ticket in @tickets { ticket.end <= now }
  claim if result is some(ticket) { @tickets.last() == ticket and ticket.end > now }

  last = try @tickets.last()
  if last.end > now { last } else { none }
}

pub fn Row.seat(edit self, visit: Size, service: Service, now: Minute) {
  proved require @in_chair(now) is none
  claim @tickets
    == old @tickets + [Ticket { visit, start: now, end: now + service.minutes, service }]
  claim @halves == old @halves + service.worth.halves

  @tickets.push(Ticket { visit, start: now, end: now + service.minutes, service })
  @halves += service.worth.halves
}

// The new service is timed from when the customer sat down, but can't end in the past.
pub fn Row.change_service(edit self, service: Service, now: Int) {
  require @in_chair(now) is some(ticket) and ticket.start <= now
  spec last = (old @tickets).size - 1
  claim @halves - old @halves == service.worth.halves - (old @tickets)[last].service.worth.halves
  claim @tickets.size == last + 1
    and @tickets[last] == (old @tickets)[last].changed_to(service, now)
  claim @tickets[..last] == (old @tickets)[..last]

  edit ticket = @tickets[@tickets.size - 1]
  @halves += service.worth.halves - ticket.service.worth.halves
  ticket.service = service
  ticket.end = max(ticket.start + service.minutes, now)
}
