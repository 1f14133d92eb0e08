import ./helpers { opening_with, protect }
import ./replay

fn lost_on(events: [Str]) -> LostTime? {
  day = opening_with(events)
  of_salon(day, replay.play(day, protect(0)))
}

test "a moved break only loses the minutes in which she's clocked out" {
  expect lost_on([
    "11:55 appointment Zoe: Gel, with Linh",
    "12:00 break Linh\n12:30 back Linh",
    "12:37 out Linh\n12:45 in Linh",
  ])
    == LostTime {
      old: Totals { break_minutes: 30, late_minutes: 3 },
      new: Totals { break_minutes: 5, late_minutes: 3 },
    }
}

test "a break that ends with out, or never, isn't counted" {
  totals = Totals { break_minutes: 0, late_minutes: 10 }
  expect lost_on([
    "11:55 appointment Yan: Gel, with Linh",
    "11:55 appointment Zoe: Gel, with Mai",
    "12:00 break Linh\n12:30 out Linh",
    "12:00 break Mai",
  ]) == LostTime { old: totals, new: totals }
}

test "minutes after midnight count, for someone who has clocked out" {
  expect lost_on([
    "23:30 appointment Yan: Gel, with Linh",
    "23:30 appointment Zoe: Gel, with Mai",
    "23:40 break Linh\n23:50 back Linh\n23:55 out Linh",
    "23:40 break Mai\n23:47 back Mai",
  ])
    == LostTime {
      old: Totals { break_minutes: 17, late_minutes: 20 },
      new: Totals { break_minutes: 10, late_minutes: 20 },
    }
}
