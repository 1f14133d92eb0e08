# Reviews

## 2027-01-08, at c9078b5
**No bug found.**

### What was tried
- 4,000 generated days through the built program, with and without `--protect` and `--last-call`, against a model written for this review. They had ties, zero-length and back-to-back breaks, second shifts, refused changes and services past midnight. The sheets, tables, dollars, marks and explanations all agreed. Where counts decided a turn, the two counts were compared, but not their parts.
- Odd text: accented, Chinese and Persian names, names that look like keywords, odd prices, huge numbers and wrong options.
- Odd files: empty, doubled, CR LF, UTF-16, behind a link or a pipe, the program's own report, and the Saturday cut short at every third byte. None caused a panic. A cut that leaves valid lines reads as a shorter day.
- Six kinds of day with 10,000 customers and 60 technicians. Most runs took 2 to 6 seconds. The slowest took 19, with everyone waiting all day for a service that nobody does.

### For the owner to decide
Each of these was seen, and could hurt someone. The first five follow rules that README.md or NOTES.md gives. In those, Mai clocks in at 09:00.

1. **A last call can cost a whole break and keep her long after her shift, even with `--protect 0`.** Mai has a break from 17:30 to 17:45, and is out at 18:00. An 80-minute walk-in at 17:29, who waits 0 min, is seated. Mai works until 18:49, and the sheet lists her break at 18:49-19:04. The report counts the minutes in TIME OFF, but names neither Mai nor the last call, since the old book did the same. An ordinary walk-in can cost part of a break too, as in README.md's example.
2. **A last call can lose a booked customer who was worth more.** With `--protect 0 --last-call`, and breaks from 12:00 to 12:30 and 13:00 to 13:15, a $38, 45-minute walk-in at 11:59 who waits 0 min is seated. The second break moves to 13:14-13:29, so a $65 appointment at 13:15, who waits 10 min, leaves.
3. **Some customers are still lost with `--protect 0 --last-call`.** These are NOTES.md's two open questions. With a break from 12:00 to 12:30, a 45-minute walk-in at 11:25 is seated if she waits 34 min, but lost if she waits 35, though Mai sat idle until noon. And one who asks for Mai too near the end of her shift leaves while Kim is free.
4. **An appointment that can't be kept still turns a walk-in away.** With no options, Mai is out at 12:00 but booked for 12:10. The new book refuses a 45-minute walk-in at 11:30, and so serves neither.
5. **A change in the chair can lose an appointment, in both books.** A 15-minute walk-in at 10:00 changes to an 80-minute service, and the 10:15 appointment, who waits 30 min, leaves.
6. **A likely slip in the file changes the takings with no warning.** In the Saturday, typing Priya's `13:50` as `1:50` has her come and go at night, unserved, and Rosa's gain becomes $64 in place of $26. Leaving out `13:00 back Mai` keeps Mai on a break until 19:00, and her old-book takings fall from $254 to $118. Both are valid days. Should the command warn of them?
7. **"Names can be typed in any case" doesn't hold for the Turkish dotted and dotless i.** After `technician İpek: …`, `09:00 in ipek` is refused with its line number. So is `IŞIL` for `Işıl`.
