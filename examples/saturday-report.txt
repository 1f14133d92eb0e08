31 customers: 16 the same in both books, 12 in different hands, 3 only at a different time.

TAKINGS

            Old book   New book    Change
Linh         $320.00    $218.00  -$102.00
Mai          $254.00    $214.00   -$40.00
Tuấn         $305.00    $270.00   -$35.00
Rosa         $134.00    $160.00   +$26.00
Kim          $104.00    $190.00   +$86.00
The salon  $1,117.00  $1,052.00   -$65.00

WAITING

                           Old book  New book
Customers not served              0         1
Appointments started late         1         0

IN DIFFERENT HANDS

#3 Carla, 10:20 walk-in, Manicure
  Old book: Linh at 10:20, changed to Pedicure, $38.00
  New book: Rosa at 10:20, changed to Pedicure, $38.00
  Why:      Turn counts at 10:20: half turns.
            Linh had 0 in the old book and ½ in the new.
              +½ half turns
            Rosa had 0 in the old book and 0 in the new.
            The old book's tie went to Linh, who clocked in first.
  Takings:  Linh -$38.00, Rosa +$38.00

#14 Maya, 13:00 walk-in, Pedicure
  Old book: Linh at 13:00, $38.00
  New book: Kim at 13:00, $38.00
  Why:      Turn counts at 13:00: appointments, passed over on a break.
            Linh had 2 in the old book and 1½ in the new.
              +1 appointments
              -1 passed over for a skill
              -½ earlier differences
            Kim had 2 in the old book and 1 in the new.
              -1 passed over on a break
            The old book's tie went to Linh, who clocked in first.
  Takings:  Linh -$38.00, Kim +$38.00

#15 Nell, 13:05 walk-in, Polish change
  Old book: Kim at 13:05, $12.00
  New book: Linh at 13:05, $12.00
  Why:      Knock-on from #14 Maya.
            At 13:05 Kim was free in the old book, but had that customer in the new.
  Takings:  Kim -$12.00, Linh +$12.00

#18 Priya, 13:50 walk-in, Pedicure
  Old book: Rosa at 13:50, $38.00
  New book: Kim at 13:50, $38.00
  Why:      Turn counts at 13:50: passed over on a break, changes in the chair.
            Rosa had 2 in the old book and 2½ in the new.
              +½ half turns
              -1 passed over for a skill
              +½ changes in the chair
              +½ earlier differences
            Kim had 2 in the old book and 2 in the new.
              +½ half turns
              -1 passed over on a break
              +½ earlier differences
            The old book's tie went to Rosa, who clocked in first.
  Takings:  Rosa -$38.00, Kim +$38.00

#19 Quinn, 14:10 walk-in, Gel
  Old book: Kim at 14:10, changed to Polish change, $12.00
  New book: Mai at 14:20, changed to Polish change, $12.00
  Why:      Knock-on from #18 Priya.
            At 14:10 Kim was free in the old book, but had that customer in the new.
  Takings:  Kim -$12.00, Mai +$12.00

#20 Ruth, 14:35 walk-in, Acrylic set
  Old book: Tuấn at 14:35, $65.00
  New book: left unserved at 15:00
  Why:      Upcoming appointment.
            Starting at 14:35, Tuấn would finish at 15:55, and #24 Shanice is booked for 15:30.
  Takings:  Tuấn -$65.00, the salon -$65.00

#21 Sam, 14:40 walk-in, Brow wax
  Old book: Mai at 14:40, $14.00
  New book: Rosa at 14:40, $14.00
  Why:      Turn counts at 14:40: appointments, passed over for a skill, earlier differences.
            Mai had 4 in the old book and 4½ in the new.
              +1 appointments
              -1 passed over for a skill
              -½ changes in the chair
              +1 earlier differences
            Rosa had 4 in the old book and 2½ in the new.
              +½ half turns
              -2 passed over for a skill
              +½ changes in the chair
              -½ earlier differences
            The old book's tie went to Mai, who clocked in first.
  Takings:  Mai -$14.00, Rosa +$14.00

#22 Tess, 14:55 walk-in, Pedicure
  Old book: Mai at 14:55, $38.00
  New book: Rosa at 14:55, $38.00
  Why:      Turn counts at 14:55: appointments, passed over for a skill, earlier differences.
            Mai had 4 in the old book and 4½ in the new.
              +½ half turns
              +1 appointments
              -1 passed over for a skill
              -½ changes in the chair
              +½ earlier differences
            Rosa had 4 in the old book and 3 in the new.
              +½ half turns
              -2 passed over for a skill
              +½ changes in the chair
            The old book's tie went to Mai, who clocked in first.
  Takings:  Mai -$38.00, Rosa +$38.00

#26 Wren, 16:10 walk-in, Pedicure
  Old book: Rosa at 16:10, $38.00
  New book: Kim at 16:10, $38.00
  Why:      Turn counts at 16:10: passed over on a break, changes in the chair, earlier differences.
            Rosa had 4 in the old book and 4 in the new.
              +½ half turns
              -2 passed over for a skill
              +½ changes in the chair
              +1 earlier differences
            Kim had 4 in the old book and 3 in the new.
              +½ half turns
              -1 passed over on a break
              -1 passed over for a skill
              +½ earlier differences
            The old book's tie went to Rosa, who clocked in first.
  Takings:  Rosa -$38.00, Kim +$38.00

#28 Ximena, 16:45 walk-in, Gel
  Old book: Kim at 16:45, $42.00
  New book: Tuấn at 16:45, $42.00
  Why:      Knock-on from #26 Wren.
            At 16:45 Kim was free in the old book, but had that customer in the new.
  Takings:  Kim -$42.00, Tuấn +$42.00

#29 Yara, 17:05 walk-in, Polish change
  Old book: Tuấn at 17:05, $12.00
  New book: Rosa at 17:05, $12.00
  Why:      Knock-on from #28 Ximena.
            At 17:05 Tuấn was free in the old book, but had that customer in the new.
  Takings:  Tuấn -$12.00, Rosa +$12.00

#30 Zoe, 17:35 walk-in, Pedicure
  Old book: Linh at 17:35, $38.00
  New book: Kim at 17:35, $38.00
  Why:      Turn counts at 17:35: requests, appointments, passed over on a break.
            Linh had 3 in the old book and 4½ in the new.
              +½ half turns
              +1 requests
              +2 appointments
              -1 passed over for a skill
              -1 earlier differences
            Kim had 5 in the old book and 4 in the new.
              +½ half turns
              -1 passed over on a break
              -1 passed over for a skill
              +½ earlier differences
  Takings:  Linh -$38.00, Kim +$38.00

SAME TECHNICIAN, DIFFERENT TIME

#17 Olga, 13:35 walk-in asking for Linh, Acrylic set
  Old book: Linh at 13:45, $65.00
  New book: Linh at 13:35, $65.00
  Why:      Knock-on from #14 Maya.
            At 13:35 Linh was free in the new book, but had that customer in the old.
  Takings:  no change

#23 Uma, 15:20 walk-in asking for Mai, Gel
  Old book: Mai at 15:40, $42.00
  New book: Mai at 15:20, $42.00
  Why:      Knock-on from #22 Tess.
            At 15:20 Mai was free in the new book, but had that customer in the old.
  Takings:  no change

#24 Shanice, 15:30 appointment with Tuấn, Acrylic fill
  Old book: Tuấn at 15:55, $48.00
  New book: Tuấn at 15:30, $48.00
  Why:      Knock-on from #20 Ruth.
            At 15:30 Tuấn was free in the new book, but had that customer in the old.
  Takings:  no change
