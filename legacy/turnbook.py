"""The salon's older turn book. It's plain Python, and knows nothing of its replacement."""
from collections import Counter

WORKING, ON_BREAK, GONE = "working", "on a break", "not clocked in"


class AttendanceError(Exception):
    pass


class Attendance:
    """The sign-in sheet. A technician keeps her line all day, even if she leaves and returns."""

    def __init__(self):
        self._statuses = {}

    def status(self, name):
        return self._statuses.get(name, GONE)

    def sheet(self):
        """Everyone who has clocked in today, in the order that they first did."""
        return list(self._statuses)

    def on_floor(self):
        return [name for name in self.sheet() if self.status(name) == WORKING]

    def clock_in(self, name):
        self._move(name, "clock in", {GONE}, WORKING)

    def start_break(self, name):
        self._move(name, "start a break", {WORKING}, ON_BREAK)

    def end_break(self, name):
        self._move(name, "end a break", {ON_BREAK}, WORKING)

    def clock_out(self, name):
        self._move(name, "clock out", {WORKING, ON_BREAK}, GONE)

    def _move(self, name, action, allowed, new_status):
        if self.status(name) not in allowed:
            raise AttendanceError(f"{name} can't {action} while {self.status(name)}")
        self._statuses[name] = new_status


# What can be written in a technician's row. It's in ink, so a mark is never changed.
FULL, HALF, MISSED_ON_BREAK, MISSED_UNQUALIFIED = "full", "half", "break", "unqualified"


class TurnBook:
    """Says whose turn it is. It has no column for appointments that are still to come."""

    def __init__(self, skills):
        """`skills` maps each technician's name to the services that she does."""
        self.attendance = Attendance()
        self._skills = skills
        self._rows = {name: Counter() for name in skills}

    def marks(self, name, kind):
        return self._rows[name][kind]

    def turns(self, name):
        """A half turn only counts once there's a second one to go with it."""
        row = self._rows[name]
        return row[FULL] + row[HALF] // 2 + row[MISSED_ON_BREAK] + row[MISSED_UNQUALIFIED]

    def assign_walk_in(self, service, is_small, busy):
        """Returns who takes the customer, or None if she has to wait.

        Anyone whose turn it was, but who was on a break or doesn't do the service, loses that turn.
        """
        missed = []
        for name in sorted(self.attendance.sheet(), key=self.turns):
            status = self.attendance.status(name)
            if name in busy or status == GONE:
                continue
            if status == ON_BREAK:
                missed.append((name, MISSED_ON_BREAK))
            elif service not in self._skills[name]:
                missed.append((name, MISSED_UNQUALIFIED))
            else:
                for other, mark in missed:
                    self._rows[other][mark] += 1
                self._rows[name][HALF if is_small else FULL] += 1
                return name
        return None

    def assign_own_customer(self, name, busy):
        """A request or an appointment is the technician's own business, and isn't written down."""
        is_free = self.attendance.status(name) == WORKING and name not in busy
        return name if is_free else None
