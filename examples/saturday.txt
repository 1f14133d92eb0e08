# A Saturday at a mall nail salon. The doors open at 10:00.

service Polish change: 15 min, $12, half turn
service Brow wax: 15 min, $14, half turn
service Manicure: 30 min, $22, half turn
service Pedicure: 45 min, $38, full turn
service Gel: 50 min, $42, full turn
service Acrylic fill: 60 min, $48, full turn
service Acrylic set: 80 min, $65, full turn

technician Linh: Polish change, Manicure, Pedicure, Gel, Acrylic fill, Acrylic set
technician Mai: Polish change, Brow wax, Manicure, Pedicure, Gel
technician Tuấn: Polish change, Manicure, Pedicure, Gel, Acrylic fill, Acrylic set
technician Rosa: Polish change, Brow wax, Manicure, Pedicure
technician Kim: Polish change, Manicure, Pedicure, Gel, Acrylic fill

# Attendance
09:45 in Linh
09:50 in Mai
09:55 in Rosa
09:58 in Tuấn
11:30 in Kim
12:30 break Mai
12:30 break Kim
13:00 back Mai
13:00 back Kim
13:15 break Rosa
13:45 back Rosa
14:00 break Tuấn
14:30 back Tuấn
14:45 break Linh
15:15 back Linh
17:30 out Rosa
18:00 out Linh
19:00 out Mai
19:00 out Tuấn
19:00 out Kim

# Appointments
11:30 appointment Mrs Park: Acrylic set, with Linh, waits 30 min
13:30 appointment Dolores: Gel, with Mai, waits 30 min
15:30 appointment Shanice: Acrylic fill, with Tuấn, waits 30 min
16:30 appointment Noor: Gel, with Linh, waits 30 min

# Walk-ins
10:00 walk-in Ana: Polish change
10:05 walk-in Bea: Pedicure
10:20 walk-in Carla: Manicure, changes to Pedicure after 5 min
10:25 walk-in Dee: Gel
10:55 walk-in Elif: Gel, waits 30 min
11:10 walk-in Fran: Brow wax, waits 20 min
11:20 walk-in Gwen: Acrylic fill, asks for Tuấn, waits 45 min
11:40 walk-in Hana: Pedicure, waits 30 min
11:45 walk-in Imani: Manicure, waits 30 min
12:10 walk-in Jo: Pedicure, waits 30 min
12:35 walk-in Keiko: Gel, waits 30 min
12:40 walk-in Lucía: Manicure, changes to Gel after 10 min, waits 30 min
13:00 walk-in Maya: Pedicure, waits 20 min
13:05 walk-in Nell: Polish change, waits 15 min
13:35 walk-in Olga: Acrylic set, asks for Linh, waits 60 min
13:50 walk-in Priya: Pedicure, waits 30 min
14:10 walk-in Quinn: Gel, changes to Polish change after 5 min, waits 30 min
14:35 walk-in Ruth: Acrylic set, waits 25 min
14:40 walk-in Sam: Brow wax, waits 20 min
14:55 walk-in Tess: Pedicure, waits 30 min
15:20 walk-in Uma: Gel, asks for Mai, waits 45 min
15:45 walk-in Vera: Manicure, waits 30 min
16:10 walk-in Wren: Pedicure, waits 30 min
16:45 walk-in Ximena: Gel, waits 30 min
17:05 walk-in Yara: Polish change, waits 15 min
17:35 walk-in Zoe: Pedicure, waits 30 min
18:05 walk-in Ana: Acrylic fill, waits 20 min
