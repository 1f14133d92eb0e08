// The older turn book, which is legacy/turnbook.py. old_book.py answers the port.
import ./day { PunchKind, Technician, Worth }

pub foreign type TurnBook

pub data RefusedPunch { reason: Text }

// The book answered something that can't be so, such as a name that isn't on the staff.
pub data WrongAnswer { message: Text }

// A technician's row in the old book. `turns` has her missed turns in it, but not an odd half.
pub data Tally { turns: Size, has_odd_half: Bool, missed_on_break: Size, missed_unqualified: Size }

pub port OldBook {
  TurnBook.open(staff: [Technician]) -> TurnBook
  TurnBook.punch(edit self, technician: Str, kind: PunchKind) fails RefusedPunch

  // Who is clocked in and not on a break, in the order that they first clocked in today.
  TurnBook.on_floor(self) readonly -> List<Text>

  // Returns who takes a customer and writes that down, or none if she has to wait.
  TurnBook.assign(edit self, service: Str, worth: Worth, wanted: Text?, busy: [Text]) -> Text?

  TurnBook.tallies(self, technicians: [Text]) readonly -> List<Tally>
}
