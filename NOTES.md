# Notes

## Open questions
- **Which `out` limits a break in her next shift?** The first after the customer would sit down, since the ticket says "her next `out`". Say that she's out at 12:00, in at 12:05 and due a break at 12:09. With `--protect 10`, she doesn't get a service that would end at 12:10, though she would without that break. The alternative is the `out` that follows the break.

## Rules that must always hold
1. An ordinary walk-in goes to the free, qualified technician with the fewest turns who can finish before her next appointment. Nobody waits while there is such a technician. With `--protect`, that's among those whose time off allows it, as below, and a last call allows more.
2. Being passed over never costs me a turn, even if it's for my time off. My count is the customers I've had, and nothing else.
3. When my customer changes her service, my count moves by exactly the difference, and nobody else's moves.
4. I never have two customers at once, and I'm never given one while I'm on a break or clocked out.
5. A customer who asked for me, or booked with me, never goes to someone else.
6. Every turn that differs between the books is explained, and the dollars in those explanations add up to the change in my takings.
7. With `--protect`, I get each break whole, in one piece and with no customer, unless I clock out before it's over.
8. Only `--protect` looks ahead to punches, moves a break or prints anything about time off, and it never changes the old book.
9. With `--last-call`, a customer isn't lost in her last minute just to keep a break on time when it could move.
10. A last call never takes a customer from someone who could have had her in that minute without it.
11. Only `--last-call` gives a last call, and it never changes the old book.
12. A part of my count only names a rule that one of the books really applied to me, and the parts lead from my old count to my new one.
13. With `--protect`, the service that a walk-in or request came for never moves any break of mine past my next appointment or my `out`.

## Other rules
- Finishing at the very minute of an appointment counts as finishing before it.
- Every appointment is known from the start of the day. It holds its technician's time until the customer is seated or leaves, even if it's overdue or she'll be away.
- Waiting appointments go first, and then walk-ins in order of arrival, requests included. A customer whom nobody can take doesn't hold up those behind her.
- Within a minute, changes in the chair come first, then punches in the file's order, and then seating. A customer can still be seated in the last minute of her wait.
- A technician who starts a break or clocks out finishes the customer in her chair.
- A late starter begins at zero turns.
- A technician who clocks out and in again keeps her count, and her place for ties.
- In the old book, a lost turn is always a whole one. It's only lost when the walk-in is seated with someone further down the line, and never by a technician who is busy or clocked out.
- A change to a service that the technician doesn't do is refused, and the customer keeps what she had. Otherwise she pays for the new service alone, which is timed from when she sat down, and ends at once if that time has passed.
- A change in the chair goes ahead even if it overruns an appointment, a break or the end of a shift.
- After a refused change, a later one is only made if the customer is still in the chair. An explanation lists each of her changes that the technician doesn't do, whether or not its time came.
- Takings are the full prices of the services, with no tips or commission.
- Nobody is seated after 23:59, but a service that's under way is finished and paid for.
- A day is refused if a request or an appointment names someone who doesn't do the service, if a change doesn't fall during the service before it, or if a punch makes no sense, such as a break before clocking in.
- Any run of spaces in a name, including no-break ones, counts as one space.
- A price is at most $1,000,000, and a length of time is at most a day.

With `--protect N`, where N is whole minutes from 0 to 1440:
- A technician's stop is her first `break` or `out` after this minute. She only takes a walk-in or a request whose service would end at most N minutes after it. Appointments aren't limited, and that limit doesn't look at her later stops.
- A break lasts as long as from `break` to `back`, even zero minutes. It starts at the first minute, from its punch on, when her chair is empty and her earlier breaks are over. That's settled after the minute's changes and punches, and before seating.
- Until a break ends she gets nobody, not even an appointment, whatever she has punched since. She's free in the minute that it ends.
- A break that ends with `out`, or never, is a stop, but isn't moved, listed or counted. An explanation calls it an upcoming break.
- If a walk-in or a request would move a break, even one that isn't her stop, she has to be back from it, and from each later one that it would push, by her next appointment and her next `out`. A break that ends with `out` isn't pushed, but that `out` counts.
- Where the new book couldn't use the old book's pick, the explanation is the first that applies of a knock-on, a moved break, an upcoming appointment, her stop, a break before an appointment, and a break before the end of a shift.
- A break is still listed if it's moved past midnight, or if an appointment or a change in the chair moves it past her `out`. Minutes after midnight count in TIME OFF, and someone who never punches `out` is never clocked out.

With `--last-call`, which needs `--protect`:
- A customer in the last minute that she'll wait gets a last call if the new book has nobody for her. It comes at her place in line, before those behind her are offered.
- At a last call, a stop that's a break ending with `back` doesn't limit the service, whatever N is. The limit doesn't pass to her next stop, and every other rule holds.
- If the books first part over her at her last call, whether or not it seats her, such a break is skipped in the order of explanations. If someone could take her as usual in that minute, there was no last call, and it isn't skipped.
- The report marks the time of a customer who was seated at a last call. The mark alone doesn't make a turn differ, and the sheet has none.
