import ./day_file
import ./old_book { OldBook }

// Gives the punches, which begin at line 4, to the real Python sheet. Returns who is left working.
fn working_after(punches: [Str]) -> List<Text> {
  day = day_file.parse("""
    service Gel: 45 min, $40, full turn
    technician Linh: Gel
    technician Thảo: Gel
    {punches.map(punch => "09:00 {punch}").join("\n")}
    """)

  var book = TurnBook.open(day.technicians), on_floor = List<Size>()
  for punch in day.punches { on_floor = record(edit book, day, punch, on_floor) }
  on_floor.map(technician => day.technicians[technician].name)
}

test "the floor is in the order of clocking in" {
  expect working_after(["in Thảo", "in Linh"]) == ["Thảo", "Linh"]
}

test "a break or the end of a shift takes a technician off the floor" {
  expect working_after(["in Thảo", "in Linh", "break Thảo"]) == ["Linh"]
  expect working_after(["in Thảo", "in Linh", "out Linh"]) == ["Thảo"]
  expect working_after(["in Linh", "break Linh", "out Linh"]).is_empty()
}

test "a technician who returns keeps her line" {
  expect working_after(["in Thảo", "in Linh", "break Thảo", "back Thảo"]) == ["Thảo", "Linh"]
  expect working_after(["in Thảo", "in Linh", "out Thảo", "in Thảo"]) == ["Thảo", "Linh"]
}

test "a punch that makes no sense is refused, with its line" {
  expect working_after(["in Linh", "in Linh"]) fails BadLine {
    line: 5,
    message: "Linh can't clock in while working",
  }

  expect working_after(["break Linh"]) fails BadLine {
    line: 4,
    message: "Linh can't start a break while not clocked in",
  }

  expect working_after(["in Linh", "back Linh"]) fails BadLine {
    line: 5,
    message: "Linh can't end a break while working",
  }

  expect working_after(["out Linh"]) fails BadLine {
    line: 4,
    message: "Linh can't clock out while not clocked in",
  }
}

test "a punch is refused unless it follows from the one before" {
  before = each("", "in", "in break", "in break back", "in out", "in break out")
  punch = each("in", "break", "back", "out")
  allowed = match before.words().last() else "out" {
    "in" | "back" => "break out"
    "break" => "back out"
    else => "in"
  }

  punches = "{before} {punch}".words().map(word => "{word} Linh")
  if allowed.words().has(punch) {
    expect working_after(punches.map(each => each[..])).has("Linh") == (punch is "in" | "back")
  } else {
    expect working_after(punches.map(each => each[..])) fails BadLine { line, .. }
      and line == 3 + punches.size
  }
}

test "a stranger on the sheet is refused" {
  OldBook.on_floor.answer_next(["Zoe"])
  expect working_after(["in Linh"]) fails WrongAnswer { .. }
}

test "a sheet that disagrees with the punches is refused" {
  (punch, sheet, wrong_about) = each<(Str, List<Text>, Str)>(
    ("break Linh", ["Linh"], "Linh"),
    ("out Linh", ["Linh"], "Linh"),
    ("break Linh", ["Thảo"], "Thảo"),
    ("in Thảo", ["Linh"], "Thảo"),
    ("in Thảo", ["Thảo"], "Linh"),
  )
  OldBook.on_floor.answer_next(["Linh"])
  OldBook.on_floor.answer_next(sheet)
  expect working_after(["in Linh", punch]) fails WrongAnswer { message }
    and message == "its sheet is wrong about {wrong_about} at 09:00"
}

test "a sheet that sends a technician to the back of the line after her break is refused" {
  sheets: List<List<Text>> = [["Linh"], ["Linh", "Thảo"], ["Thảo"], ["Thảo", "Linh"]]
  for sheet in sheets { OldBook.on_floor.answer_next(sheet) }
  expect working_after(["in Linh", "in Thảo", "break Linh", "back Linh"]) fails WrongAnswer {
    message,
  } and message == "its sheet isn't in order of clocking in at 09:00"
}
