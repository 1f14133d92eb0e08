# Whose Turn at the Salon

Nail technicians earn by the customer, so it matters who gets the next walk-in. A salon's *turn book* decides that, by counting the turns that each technician has had. This command shows what would change if the salon replaced its older book, which is written in Python. It replays a day through the old book and the new one, and explains every turn that differs and what it does to each technician's takings.

## Try it
You describe a day in a text file. This one is examples/morning.txt, in which two technicians clock in and three customers come:

    service Gel: 45 min, $40, full turn
    technician Linh: Gel
    technician Mai: Gel
    09:00 in Linh
    09:00 in Mai
    09:00 walk-in Ana: Gel
    09:50 walk-in Bea: Gel
    10:00 appointment Zoe: Gel, with Mai

Build the program, which needs Stet, Python 3.11 or later and a C compiler named cc. Then give it the file:

    stet build
    tmp/main examples/morning.txt

It prints this report:

    3 customers: 1 the same in both books, 1 in different hands, 1 only at a different time.

    TAKINGS

               Old book  New book   Change
    Linh         $40.00    $80.00  +$40.00
    Mai          $80.00    $40.00  -$40.00
    The salon   $120.00   $120.00    $0.00

    WAITING

                               Old book  New book
    Customers not served              0         0
    Appointments started late         1         0

    IN DIFFERENT HANDS

    #2 Bea, 09:50 walk-in, Gel
      Old book: Mai at 09:50, $40.00
      New book: Linh at 09:50, $40.00
      Why:      Upcoming appointment.
                Starting at 09:50, Mai would finish at 10:35, and #3 Zoe is booked for 10:00.
      Takings:  Mai -$40.00, Linh +$40.00

    SAME TECHNICIAN, DIFFERENT TIME

    #3 Zoe, 10:00 appointment with Mai, Gel
      Old book: Mai at 10:35, $40.00
      New book: Mai at 10:00, $40.00
      Why:      Knock-on from #2 Bea.
                At 10:00 Mai was free in the new book, but had that customer in the old.
      Takings:  no change

The old book gave Bea to Mai, so Zoe's appointment started 35 minutes late. The new book saw the appointment coming, and gave Bea and her $40 to Linh. If you move the program, keep the folder main.foreign beside it, since that holds the Python.

There's also a full Saturday to try, and three options:

    tmp/main examples/saturday.txt
    tmp/main --sheet examples/saturday.txt
    tmp/main --protect 10 examples/saturday.txt
    tmp/main --protect 0 --last-call examples/saturday.txt

- `--sheet` lists every customer in both books, and the closing counts, in place of the report. It works with the other two.
- `--protect N` has the new book [honor breaks and the ends of shifts](#protecting-time-off).
- `--last-call` then lets it [move a break to keep a customer](#a-last-call) who is about to leave.

## A day's file
A file lists the services, the technicians and what each of them does, and then the day's events. An event is a customer's arrival, or a technician's *punch* on the attendance sheet: `in`, `break`, `back` or `out`.

    # Services come before the technicians who do them, and those before the events.
    service Manicure: 30 min, $22, half turn
    service Gel: 50 min, $42.50, full turn
    technician Linh: Manicure, Gel
    technician Mai: Manicure

    09:45 in Linh
    09:50 in Mai
    12:30 break Mai
    13:00 back Mai
    18:00 out Linh

    10:00 walk-in Ana: Manicure, changes to Gel after 10 min
    10:05 walk-in Bea: Gel, asks for Linh, waits 20 min
    11:30 appointment Mrs Park: Gel, with Linh

A customer leaves once she has waited as long as `waits` says, or else at the end of the day. A change is timed from when she sits down, and there may be several. A name can't have a comma or a colon, and a price has only digits and a point after its `$`. Lines end with LF or CR LF.

- Events needn't be typed in order of time, but their order counts within a minute. Of two walk-ins at 10:00, the first typed goes first, and the same goes for two appointments or two punches.
- A name can usually be typed in upper or lower case, but the Turkish `İ` and `ı` don't match `i` and `I`. After `technician İpek`, `09:00 in ipek` is refused.

These slips make a valid day, so they can change the takings with no warning:
- A customer's line that's repeated is a second customer.
- Times are on the 24-hour clock, so `1:50` is at night. For the afternoon, write `13:50`.
- A break with no `back` lasts until her `out`, or for the rest of the day if she has none.

## The two books
In both, a walk-in goes to the free, qualified technician with the fewest turns, and a tie goes to whoever first clocked in. A customer who asked for someone, or booked with her, waits for her. Attendance stays with the Python book, and both sets of rules read it from there.

| | Old book (legacy/turnbook.py) | New book (src/salon.stet) |
|-|-|-|
| A small service | Half a turn, which counts once there are two | Half a turn, which counts at once |
| A request or an appointment | Isn't counted | Counts like any other customer |
| Her turn comes during her break | She loses it | Costs nothing |
| Her turn comes for a service that she doesn't do | She loses it | Costs nothing |
| An appointment is coming up | Ignored | She only takes a walk-in, or a request, that she can finish by then |
| A service is changed in the chair | The count stays as it was written | The count moves by the difference |

## Reading the report
Each book runs the whole day by itself, so one different turn leads to others. A *knock-on* names the customer who kept a technician busy in just one book. Where the counts decided a turn, the report gives both technicians' counts, and the parts that lead from the old count to the new. This turn is from [the Saturday's report](examples/saturday-report.txt):

    #3 Carla, 10:20 walk-in, Manicure
      Old book: Linh at 10:20, changed to Pedicure, $38.00
      New book: Rosa at 10:20, changed to Pedicure, $38.00
      Why:      Turn counts at 10:20: half turns.
                Linh had 0 in the old book and ½ in the new.
                  +½ half turns
                Rosa had 0 in the old book and 0 in the new.
                The old book's tie went to Linh, who clocked in first.
      Takings:  Linh -$38.00, Rosa +$38.00

In a technician's count, *requests*, *appointments* and *changes in the chair* are what the new book has counted for her so far, and a change to a request or an appointment stays under that heading. *Earlier differences* is the worth of her ordinary walk-ins, by the services that they came for, in the new book less the old.

## Protecting time off
Left alone, both books will start a pedicure a minute before lunch. `--protect N` shows what honoring time off does to takings, where N is whole minutes from 0 to 1440. It narrows who can take a customer in the new book, and among those the fewest turns still wins. The old book is unchanged.

- A technician only takes a walk-in or a request that would end at most N minutes after her *stop*, which is her next `break` or `out`. Appointments and changes in the chair aren't limited.
- A break waits until her chair is empty and her earlier breaks are over, and keeps its length. She gets nobody until it ends. One that ends with `out`, or never, is a stop, but isn't moved, listed or counted.
- If a walk-in or a request would move a break, she's *back* once that break ends, and every later one that it would push. Ending at the very minute of a punch pushes nothing. She has to be back by her next appointment and by her next `out`, whatever N is, and that very minute is in time. The limit of N minutes goes by her first stop alone.

An appointment or a change in the chair can still move a break past her `out`, or into an appointment.

A turn that one of the three rules changes is explained as an upcoming break, the end of a shift, a moved break, a break before an appointment or a break before the end of a shift:

    Why:      Upcoming break.
              Starting at 11:25, Mai would finish at 12:10, and stops at 12:00.

The report gains a TIME OFF table. *Break minutes lost* are the minutes of breaks, as that book times them, when she has a customer or is clocked out. *Minutes kept late* are those when she has a customer while clocked out. With `--sheet`, a last table has each break's times in both books.

## A last call
With `--protect`, a customer can walk out while a technician sits idle until lunch. `--last-call` moves the lunch instead. Without `--protect`, it's refused as a wrong option. The old book is unchanged.

- In the last minute that a customer will wait, she gets a *last call* if the new book has nobody for her. That's at her place in line, and with `waits 0 min`, it's the minute that she arrives.
- She goes to the free, qualified technician with the fewest turns, with ties and counting as usual.
- A last call never gives a request or an appointment to someone else. If her own technician doesn't fit, she leaves, even while another is free.
- A stop that's a break ending with `back` doesn't limit the service, whatever N is, and that break moves as usual. Any other stop still does.
- A last call comes only in her last minute, so she's lost if the break has begun by then and isn't over. With `--protect 0` and a break from 12:00 to 12:30, a 45-minute customer who comes at 11:25 is seated if she waits 34 minutes, but lost if she waits 35.
- The service still has to end by the technician's next appointment. If it moves a break, she has to be back by then, and by her next `out`. If nobody fits, the customer leaves unserved.

Where the report lists a customer who was seated this way, it marks the time:

    New book: Mai at 11:45 (last call), $38.00

The mark alone doesn't make a turn differ, and the sheet has no mark. If the books first part over her at her last call, a stop that didn't limit it isn't the explanation, and the next one that applies is given.

## Exit codes
The command exits with 1 for a mistake in the day, 2 for a wrong option or a file that can't be read, 3 if output was lost, and 4 if the Python book's answer fails one of the checks below. A closed pipe ends it quietly with 141. A fault in the program exits with 101, and so does Python raising an exception or giving a value of the wrong kind, such as a negative count.

## What's proved and what's only tested
It's proved that the new book gives each customer to whoever has the fewest turns among those who could take her, that being passed over there never costs a turn, and that the explanations account for every dollar of a change in takings. The proofs rely on Python's attendance sheet, which is checked on every call. Reading the file, the old book's rules and all the printing are only tested. The rest of this section has the details.

The proofs start from the day and the options as they were read, and end at the figures that the report is made from. They cover any day that's played to its end, and don't rule out the command stopping with an error.

### Checked on every call
Nothing is proved about the Python book, so its answers are checked. If one fails, the command stops and prints no report. What's proved below about attendance, ties and the old book's picks rests on these checks.
- After each punch, Python has to list as working just those whom the punches say are, in the order that they first clocked in.
- The old book's pick has to be working, free and qualified, and the one that the customer asked for or booked, if any.
- Where an explanation shows counts, their parts have to lead from the old count to the new one. In the old book, its own pick has to have had fewer turns than the new book's pick, or as many and have clocked in first.

### Proved of the whole day
The exact terms are in src/rules.stet. These hold in both books:
- A customer is only seated while she's there, with someone who does the service that she came for, and with the one that she asked for or booked, if any.
- Nobody has two customers at once, or is given one on a break or while clocked out. No customer is seated twice.
- A customer is timed and charged for the service that she came for, or else for the latest change that came due while she was in the chair and that her technician does.
- Every turn that differs between the books has a cause on record.

In the new book, a technician *could have taken* a customer if she was working, free, qualified and one that the customer would have. For a walk-in or a request, she also had to be able to finish by her next appointment and, with `--protect`, to meet the three rules under "Protecting time off", which a last call eases. All of this goes by the service that the customer came for.
- A customer only goes to someone who could have taken her. Among those, it's the one with the fewest turns, and a tie goes to whoever first clocked in.
- No customer waits while someone who could have taken her sits idle, or takes a customer from behind her in line. The line has appointments first and then walk-ins, each in order of arrival.
- A technician's count is exactly the worth of her customers' services, so being passed over costs nothing.
- With `--protect`, every break that ends with `back` is scheduled at its full length, in one piece, with no customer and overlapping no other. It's only put off for her earlier break, or for a customer who sat down before its punch.
- A break that's moved or pushed for a walk-in or a request is over by the technician's next appointment and her next `out`, unless a change in the chair made the service longer.
- With `--last-call`, no customer leaves if someone could have taken her at a last call, at her place in line in her last minute. She can still be lost to a break that has begun by then.
- A customer is only seated at a last call with `--last-call`, in her last minute, and when nobody could have taken her without it.

### Proved of single steps
Each of these is proved of one step of the replay. That the replay gives each step the right things is only tested, except as above.
- In the new book, seating a customer adds to no other technician's count. A change in the chair moves the technician's count by exactly the difference, and leaves her earlier customers and everyone else's count alone.
- A cause is about a technician that one of the books picked. The customer in her chair, the moved break or the counts that it names are hers, with the old count as Python gave it. An appointment, a stop or an `out` that it names is her next one, and comes too soon. At a last call, that stop is never a break that ends with `back`.
- A part of a count only names a rule that a book applied to her. The new book gave her a request, an appointment, or a walk-in whose change moved her count, or Python gave her an odd half or a lost turn. She only has earlier differences if her lists of customers differ between the books.
- A customer's whole price goes to the technician who seated her. The amounts in the explanations add up to the change in each technician's takings, and those for one turn to what the salon gains or loses by it.

### Only tested
- Only tests check how the file and the options are read, which punches are refused, and that two half turns are worth one full turn.
- The same goes for the old book's rules, the order in which it's offered customers, and that `--protect` and `--last-call` leave it alone.
- No proof says which explanation is given when several apply, or how large each part of a count is.
- No proof covers the printing, including the amounts as text, the salon's totals, the WAITING and TIME OFF tables, the mark on a last call and the sheet's list of breaks.

The tests play generated days and the Saturday, with and without those two options, through a separate, plain model of both books. It works out every line that the report and the sheet should have, and the program has to agree. A day of 10,000 customers and 60 technicians usually takes a few seconds.
