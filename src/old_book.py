"""Answers the port in old_book.stet by calling legacy/turnbook.py."""
import turnbook
from stet import PunchKind, RefusedPunch, Tally, Worth


class TurnBook:
    def __init__(self, book):
        self._book = book
        self._attendance = book.attendance

    @staticmethod
    def open(staff):
        return TurnBook(turnbook.TurnBook({each.name: set(each.skills) for each in staff}))

    def punch(self, technician, kind):
        record = {
            PunchKind.clock_in: self._attendance.clock_in,
            PunchKind.start_break: self._attendance.start_break,
            PunchKind.end_break: self._attendance.end_break,
            PunchKind.clock_out: self._attendance.clock_out,
        }[kind]
        try:
            record(technician)
        except turnbook.AttendanceError as error:
            raise RefusedPunch(str(error)) from error

    def on_floor(self):
        return self._attendance.on_floor()

    def assign(self, service, worth, wanted, busy):
        if wanted is not None:
            return self._book.assign_own_customer(wanted, set(busy))
        return self._book.assign_walk_in(service, worth == Worth.half_turn, set(busy))

    def tallies(self, technicians):
        return [
            Tally(
                turns=self._book.turns(name),
                has_odd_half=self._book.marks(name, turnbook.HALF) % 2 == 1,
                missed_on_break=self._book.marks(name, turnbook.MISSED_ON_BREAK),
                missed_unqualified=self._book.marks(name, turnbook.MISSED_UNQUALIFIED),
            )
            for name in technicians
        ]
