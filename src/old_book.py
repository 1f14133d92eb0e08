"""Answers the port in old_book.stet by calling legacy/turnbook.py."""
import turnbook
from stet import PunchKind, RefusedPunch


class TurnBook:
    def __init__(self):
        self._attendance = turnbook.Attendance()

    @staticmethod
    def open():
        return TurnBook()

    def punch(self, technician, kind):
        record = {
            PunchKind.clock_in: self._attendance.clock_in,
            PunchKind.start_break: self._attendance.start_break,
            PunchKind.end_break: self._attendance.end_break,
            PunchKind.clock_out: self._attendance.clock_out,
        }[kind]
        try:
            record(technician)
        except turnbook.AttendanceError as error:
            raise RefusedPunch(str(error)) from error

    def on_floor(self):
        return self._attendance.on_floor()
