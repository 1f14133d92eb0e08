// The older turn book, which is legacy/turnbook.py. old_book.py answers the port.
import ./day { PunchKind }

pub foreign type TurnBook

pub data RefusedPunch { reason: Text }

// The book answered something that can't be so, such as a name that isn't on the staff.
pub data WrongAnswer { message: Text }

pub port OldBook {
  TurnBook.open() -> TurnBook
  TurnBook.punch(edit self, technician: Str, kind: PunchKind) fails RefusedPunch

  // Who is clocked in and not on a break, in the order that they first clocked in today.
  TurnBook.on_floor(self) readonly -> List<Text>
}
