# Reviews

## 2027-01-08, at c9078b5
**No bug found.**

### What was tried
- 4,000 generated days through the built program, with and without `--protect` and `--last-call`, against a model written for this review. They had ties, zero-length and back-to-back breaks, second shifts, refused changes and services past midnight. The sheets, tables, dollars, marks and explanations all agreed. Where counts decided a turn, the two counts were compared, but not their parts.
- Odd text: accented, Chinese and Persian names, names that look like keywords, odd prices, huge numbers and wrong options.
- Odd files: empty, doubled, CR LF, UTF-16, behind a link or a pipe, the program's own report, and the Saturday cut short at every third byte. None caused a panic. A cut that leaves valid lines reads as a shorter day.
- Six kinds of day with 10,000 customers and 60 technicians. Most runs took 2 to 6 seconds. The slowest took 19, with everyone waiting all day for a service that nobody does.

### For the owner to decide
Each of these was seen, and could hurt someone. The first five follow rules that README.md or NOTES.md gives. In those, Mai clocks in at 09:00.

1. **A last call can cost a whole break and keep her long after her shift, even with `--protect 0`.** Mai has a break from 17:30 to 17:45, and is out at 18:00. An 80-minute walk-in at 17:29, who waits 0 min, is seated. Mai works until 18:49, and the sheet lists her break at 18:49-19:04. The report counts the minutes in TIME OFF, but names neither Mai nor the last call, since the old book did the same. An ordinary walk-in can cost part of a break too, as in README.md's example.
2. **A last call can lose a booked customer who was worth more.** With `--protect 0 --last-call`, and breaks from 12:00 to 12:30 and 13:00 to 13:15, a $38, 45-minute walk-in at 11:59 who waits 0 min is seated. The second break moves to 13:14-13:29, so a $65 appointment at 13:15, who waits 10 min, leaves.
3. **Some customers are still lost with `--protect 0 --last-call`.** These are NOTES.md's two open questions. With a break from 12:00 to 12:30, a 45-minute walk-in at 11:25 is seated if she waits 34 min, but lost if she waits 35, though Mai sat idle until noon. And one who asks for Mai too near the end of her shift leaves while Kim is free.
4. **An appointment that can't be kept still turns a walk-in away.** With no options, Mai is out at 12:00 but booked for 12:10. The new book refuses a 45-minute walk-in at 11:30, and so serves neither.
5. **A change in the chair can lose an appointment, in both books.** A 15-minute walk-in at 10:00 changes to an 80-minute service, and the 10:15 appointment, who waits 30 min, leaves.
6. **A likely slip in the file changes the takings with no warning.** In the Saturday, typing Priya's `13:50` as `1:50` has her come and go at night, unserved, and Rosa's gain becomes $64 in place of $26. Leaving out `13:00 back Mai` keeps Mai on a break until 19:00, and her old-book takings fall from $254 to $118. Both are valid days. Should the command warn of them?
7. **"Names can be typed in any case" doesn't hold for the Turkish dotted and dotless i.** After `technician İpek: …`, `09:00 in ipek` is refused with its line number. So is `IŞIL` for `Işıl`.

## 2027-01-08, second review, at ac1d297
**One bug found, in an explanation.** No seating, total count or dollar amount was wrong.

### Bug: a differing turn can be blamed on a rule that played no part in it
With no options:

    service Pedicure: 45 min, $38, full turn
    technician Mai: Pedicure
    technician Kim: Pedicure
    09:00 in Mai
    09:01 in Kim
    10:00 walk-in Ana: Pedicure
    11:45 walk-in Bea: Pedicure, asks for Mai, waits 10 min
    11:45 walk-in Cy: Pedicure, waits 10 min
    12:00 appointment Eve: Pedicure, with Mai
    12:00 appointment Fay: Pedicure, with Kim
    14:00 walk-in Dee: Pedicure

**What the program did.** Dee goes to Mai in the old book and to Kim in the new, which is right. The reason given is `Turn counts at 14:00: requests.`, and Mai's count has `+1 requests` and `-1 earlier differences` among its parts. So Mai is told that the rule for requests cost her $38.

**The right answer** is `Turn counts at 14:00: earlier differences.` SPEC.md asks for each differing turn to be explained, and README.md says that this is the part that comes from having had different customers. Kim had Cy in the old book alone, and without Cy's line both books give Dee to Kim. Neither book counted a request: the old one never does, and in the new one Bea left unserved. Without Bea's line, all four counts and both picks are the same, and the program does say `earlier differences`.

It's rare for such a rule to be the only reason given, and more common beside a true one. Of 3,571 generated explanations by counts, 73 named requests or appointments when the old book's pick had had no such customer in the new book, and 2 named nothing else. The Saturday has a case too: #14 Maya is put down partly to Linh's `changes in the chair`. That was Carla's change, which the old book didn't count, and the new book counted for Rosa.

### What was tried
- 1,500 generated days, a third each with no options, `--protect`, and `--last-call` too. Every part of every count was worked out again from the sheet. The parts add up, and match the old book's customers recounted by the new rules. Every chain of knock-ons ends at a listed turn with another cause.
- The same days with their lines shuffled (keeping the order within a minute), the services and staff reversed, and, for all but three, every time nine hours earlier. No answer changed.
- The same days against builds from before each option (a0bfa31 and 80df918). Without that option, every report and sheet is the same.
- Calling Python: an empty environment, other locales, a false `turnbook.py` in the current folder and on PYTHONPATH, the program moved or behind a link, and 24 runs at once. All gave the Saturday's report. If main.foreign is missing, or the program alone is renamed, it says what's missing and exits with 2.
- Six slips in a copy of the Python book, and Python killed partway. Each ended with 4 or 101 and no report. Killing the command left no Python running, and overwriting the day during a run did no harm.
- Days that are large in other ways: 500 technicians, 17,000 punches, 10,000 appointments, 1,000 services, and 1,439 changes for each of 60 customers. None took 2 seconds.

### For the owner to decide
Each of these was seen, and an owner could have wanted it. Mai clocks in at 09:00, and works alone unless Kim is named.

1. **A last call can cost more than it saves, even with one break.** With `--protect 0` and a break from 12:00 to 12:30, a $12, 15-minute walk-in at 11:59 waits 0 min, and a $65 one at 12:30 waits 10. The new book takes $65 without `--last-call`, and $12 with it.
2. **An appointment can move a break onto the next appointment.** With that break and `--protect 0 --last-call`, a 45-minute appointment at 11:45 moves it to 12:30-13:00. A $65 appointment at 12:30, who waits 20 min, leaves. The old book serves both.
3. **An explanation only covers the minute in which the books first part.** An 80-minute walk-in at 10:14, whom only Mai can do, waits 30 min and leaves. The $65 is put down to a knock-on from a customer who kept Mai until 10:15. Mai's 11:00 appointment would have lost the sale anyway, and that explanation doesn't mention it.
4. **A late change wipes out the work already done.** An 80-minute, $65 service that changes to a $12 one after 79 min pays Mai $12, in both books.
5. **A refused change isn't shown if the books agree.** Kim's $12 customer changes to a $65 service that Kim doesn't do, while Mai, who does, is idle. Neither the report nor the sheet mentions it.
6. **"Events may be in any order" doesn't hold within a minute.** With a $12, 15-minute walk-in and a $65, 80-minute one, both at 10:00 and waiting 10 min, Mai gets whichever is typed first.
7. **A line typed twice is a second customer, with no warning.** Repeating Bea's line in the Saturday adds $38 to both books, and Kim's gain becomes $122 in place of $86.
