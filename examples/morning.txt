service Gel: 45 min, $40, full turn
technician Linh: Gel
technician Mai: Gel
09:00 in Linh
09:00 in Mai
09:00 walk-in Ana: Gel
09:50 walk-in Bea: Gel
10:00 appointment Zoe: Gel, with Mai
