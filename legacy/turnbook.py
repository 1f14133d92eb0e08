"""The salon's older turn book. It's plain Python, and knows nothing of its replacement."""

WORKING, ON_BREAK, GONE = "working", "on a break", "not clocked in"


class AttendanceError(Exception):
    pass


class Attendance:
    """The sign-in sheet. A technician keeps her line all day, even if she leaves and returns."""

    def __init__(self):
        self._statuses = {}

    def status(self, name):
        return self._statuses.get(name, GONE)

    def sheet(self):
        """Everyone who has clocked in today, in the order that they first did."""
        return list(self._statuses)

    def on_floor(self):
        return [name for name in self.sheet() if self.status(name) == WORKING]

    def clock_in(self, name):
        self._move(name, "clock in", {GONE}, WORKING)

    def start_break(self, name):
        self._move(name, "start a break", {WORKING}, ON_BREAK)

    def end_break(self, name):
        self._move(name, "end a break", {ON_BREAK}, WORKING)

    def clock_out(self, name):
        self._move(name, "clock out", {WORKING, ON_BREAK}, GONE)

    def _move(self, name, action, allowed, new_status):
        if self.status(name) not in allowed:
            raise AttendanceError(f"{name} can't {action} while {self.status(name)}")
        self._statuses[name] = new_status
