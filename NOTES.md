# Notes

## Open questions
SPEC.md says that the rules for half turns, requests and breaks are replaced, but not what either book's rules are. README.md sets out the ones that were chosen. These choices are the likeliest to need the owner's word.

- **Does a request or an appointment count as a turn?** In the new book it does, like any other customer. That way "changing a service adjusts the count by exactly the difference" holds for everyone. In the old book it doesn't.
- **Who wins a tie?** Whoever first clocked in that day, in both books.
- **Does someone who comes in late start at zero?** Yes, so she gets the walk-ins whenever she's free, until she has caught up.
- **May a change in the chair make an appointment late?** Yes. The change goes ahead, and the appointment waits.

## Rules that must always hold
1. An ordinary walk-in goes to the free, qualified technician with the fewest turns who can finish before her next appointment. Nobody waits while there is such a technician.
2. Being passed over never costs me a turn. My count is the customers I've had, and nothing else.
3. When my customer changes her service, my count moves by exactly the difference, and nobody else's moves.
4. I never have two customers at once, and I'm never given one while I'm on a break or clocked out.
5. A customer who asked for me, or booked with me, never goes to someone else.
6. Every turn that differs between the books is explained, and the dollars in those explanations add up to the change in my takings.
