# Notes

## Open questions
SPEC.md says that the rules for half turns, requests and breaks are replaced, but not what either book's rules are. README.md sets out the ones that were chosen. These choices are the likeliest to need the owner's word.

- **Does a request or an appointment count as a turn?** In the new book it does, like any other customer. That way "changing a service adjusts the count by exactly the difference" holds for everyone. In the old book it doesn't.
- **Who wins a tie?** Whoever first clocked in that day, in both books.
- **Does someone who comes in late start at zero?** Yes, so she gets the walk-ins whenever she's free, until she has caught up.
- **May a change in the chair make an appointment late?** Yes. The change goes ahead, and the appointment waits, or leaves if her wait runs out. The alternative is to refuse a change that would overrun.
- **Should the new book look ahead to a break or the end of a shift?** Neither book does. Someone who clocks out at 18:00 can be given a 75-minute service at 17:59, and a service can run through her whole break. The alternative is to treat both like appointments.
- **Should an appointment hold the time of a technician who won't be there for it?** In the new book it does. If she leaves at 16:55 and is booked for 17:00, she's passed over for a 45-minute walk-in at 16:30, and both customers may go unserved. The alternative is to refuse such a day, or to release the time.

## Rules that must always hold
1. An ordinary walk-in goes to the free, qualified technician with the fewest turns who can finish before her next appointment. Nobody waits while there is such a technician.
2. Being passed over never costs me a turn. My count is the customers I've had, and nothing else.
3. When my customer changes her service, my count moves by exactly the difference, and nobody else's moves.
4. I never have two customers at once, and I'm never given one while I'm on a break or clocked out.
5. A customer who asked for me, or booked with me, never goes to someone else.
6. Every turn that differs between the books is explained, and the dollars in those explanations add up to the change in my takings.

## Other rules
- Finishing at the very minute of an appointment counts as finishing before it.
- Every appointment is known from the start of the day. It holds its technician's time until the customer is seated or leaves, even if it's overdue.
- Waiting appointments go first, and then walk-ins in order of arrival, requests included. A customer whom nobody can take doesn't hold up those behind her.
- Within a minute, changes in the chair come first, then punches in the file's order, and then seating. A customer can still be seated in the last minute of her wait.
- A technician who starts a break or clocks out finishes the customer in her chair.
- A technician who clocks out and in again keeps her count, and her place for ties.
- In the old book, a lost turn is always a whole one. It's only lost when the walk-in is seated with someone further down the line, and never by a technician who is busy or clocked out.
- A change to a service that the technician doesn't do is refused, and the customer keeps what she had. Otherwise she pays for the new service alone, which is timed from when she sat down, and ends at once if that time has passed.
- After a refused change, a later one is only made if the customer is still in the chair. An explanation lists each of her changes that the technician doesn't do, whether or not its time came.
- Takings are the full prices of the services, with no tips or commission.
- Nobody is seated after 23:59, but a service that's under way is finished and paid for.
- A day is refused if a request or an appointment names someone who doesn't do the service, if a change doesn't fall during the service before it, or if a punch makes no sense, such as a break before clocking in.
- Any run of spaces in a name, including no-break ones, counts as one space.
- A price is at most $1,000,000, and a length of time is at most a day.
