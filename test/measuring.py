"""Runs the built program on large tables, and says what that cost."""
import os
import subprocess
from collections import namedtuple

Cost = namedtuple("Cost", "seconds megabytes")


def write_table(header, rows, name="table.csv"):
    """Returns the number of rules."""
    with open(name, "w") as table:
        table.write(header + "\n")
        for count, row in enumerate(rows, 1):
            table.write(row + "\n")
    return count


def cost_of(command, tables=("table.csv",), options=()):
    """The seconds are those of all cores together, so other work on the machine doesn't count."""
    with open(f"{command}.txt", "w") as report:
        child = subprocess.Popen([os.environ["PROGRAM"], command, *tables, *options], stdout=report)
    _, status, usage = os.wait4(child.pid, 0)
    assert os.waitstatus_to_exitcode(status) in (0, 1), status
    return Cost(usage.ru_utime + usage.ru_stime, usage.ru_maxrss / 1024)


def expect_summary(expected, command="check"):
    with open(f"{command}.txt") as report:
        for line in report:
            pass
    assert line.startswith(expected), line
