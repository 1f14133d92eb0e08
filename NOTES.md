# Notes

## Rules that must always hold
1. An ordinary walk-in goes to the free, qualified technician with the fewest turns who can finish before her next appointment. Nobody waits while there is such a technician. With `--protect`, that's among those whose time off allows it, and a last call allows more.
2. My count is the customers I've had, and nothing else, so being passed over never costs me a turn, even if it's for my time off. When my customer changes her service, my count moves by exactly the difference, and nobody else's moves.
3. I never have two customers at once, and I'm never given one while I'm on a break or clocked out.
4. A customer who asked for me, or booked with me, never goes to someone else.
5. Every turn that differs between the books is explained, and the dollars in those explanations add up to the change in my takings.
6. A part of my count only names a rule that one of the books really applied to me, and the parts lead from my old count to my new one.
7. With `--protect`, I get each break whole, in one piece and with no customer, unless I clock out before it's over. The service that a walk-in or request came for never moves any break of mine past my next appointment or my `out`.
8. With `--last-call`, a customer isn't lost in her last minute just to keep a break on time when it could move. But a last call never takes her from someone who could have had her in that minute without it.
9. Only `--protect` looks ahead to punches, moves a break or prints anything about time off, and only `--last-call` gives a last call. Neither ever changes the old book.

## Other rules
These are the ones that neither SPEC.md nor README.md gives.

Seating:
- Finishing at the very minute of an appointment counts as finishing before it.
- Every appointment is known from the start of the day. It holds its technician's time until the customer is seated or leaves, even if it's overdue or she'll be away.
- A request waits in line like any other walk-in. A customer whom nobody can take doesn't hold up those behind her.
- Within a minute, changes in the chair come first, then punches, then the start of any break, and then seating. A customer can still be seated in the last minute of her wait.
- A technician who starts a break or clocks out finishes the customer in her chair.
- Nobody is seated after 23:59, but a service that's under way is finished and paid for.

Counts and takings:
- A late starter begins at zero turns, and a technician who clocks out and in again keeps her count.
- In the old book, a lost turn is always a whole one. It's only lost when the walk-in is seated with someone further down the line, and never by a technician who is busy or clocked out.
- Takings have no tips or commission.

Changes in the chair:
- A change to a service that the technician doesn't do is refused, and the customer keeps what she had. Otherwise the new service is timed from when she sat down, and ends at once if that time has passed.
- A change goes ahead even if it overruns an appointment, a break or the end of a shift.
- An explanation lists each of her changes that the technician doesn't do, whether or not its time came.

The day's file:
- A day is refused if a request or an appointment names someone who doesn't do the service, if a change doesn't fall during the service before it, or if a punch makes no sense, such as a break before clocking in.
- Any run of spaces in a name, including no-break ones, counts as one space.
- A price is at most $1,000,000, and a length of time is at most a day.

With `--protect`:
- A technician's stop and her next `out` are each the first after the minute in which the customer would sit down. That `out` limits a moved break even when the break is in her next shift.
- A break lasts as long as from `break` to `back`, even zero minutes. Until it ends she doesn't even get an appointment, whatever she has punched since. She's free in the minute that it ends.
- Where the new book couldn't use the old book's pick, the explanation is the first that applies of a knock-on, a moved break, an upcoming appointment, her stop, a break before an appointment, and a break before the end of a shift. A stop that's a break is called an upcoming break, even if it has no `back`.
- The sheet lists a break even if it's moved past midnight or past her `out`. Minutes after midnight count in TIME OFF, and someone who never punches `out` is never clocked out.

With `--last-call`:
- When her stop doesn't limit a last call, the limit of N minutes doesn't pass to the stop after it.
- Such a stop is skipped in the order of explanations whether or not the last call seats the customer. If someone could take her as usual in that minute, there was no last call, and it isn't skipped.
