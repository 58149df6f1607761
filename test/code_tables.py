"""Writes tables that have a few rows for each postal code."""
from measuring import write_table


def in_order(count):
    return range(count)


def scattered(count):
    """It keeps no list, since a child's peak memory starts at its parent's."""
    return (code * 7919 % count for code in range(count))


def rows_of(sections, count):
    """A section has its rows for one code, and then for the next. If it has no order, they're given once."""
    for order, *rows in sections:
        codes = order(count) if order else [0]
        yield from (row.format(f"P{code}", f"P{code * 7919 % count}") for code in codes for row in rows)


POST, GROUND = "<=2kg,{0},post", "<=30kg,{0},ground"

BANDS = {
    "two bands": [(in_order, POST, GROUND)],
    "three bands and a default": [(in_order, POST, GROUND, "<=70kg,{0},freight"), (None, "*,*,quote")],
    "one band and then the other": [(in_order, POST), (in_order, GROUND)],
    "bands that come back in another order": [(in_order, "40kg,{0},ground"), (scattered, POST, GROUND)],
}

# {1} is some other code.
LOCAL, REST = "*,{0},{0},local", (None, "*,*,*,post")

DELIVERIES = {
    "local": [(in_order, LOCAL), REST],
    "only local": [(in_order, LOCAL)],
    "local and outward": [(in_order, LOCAL, "*,{0},*,out"), REST],
    "local, and inward in another order": [(in_order, LOCAL), (scattered, "*,*,{0},in"), REST],
    "all codes but one in a cell": [(in_order, "*,{0},not {0},out"), REST],
    "two codes that are far apart": [(in_order, "*,{0},{0}|{1},near"), REST],
    "light and local": [(in_order, "<=2kg,{0},{0},local"), REST],
}


def write_bands(kind, count, column="to"):
    """Returns the number of rules."""
    return write_table(f"weight,{column},outcome", rows_of(BANDS[kind], count))


def write_deliveries(kind, count, name="table.csv"):
    write_table("weight,from,to,outcome", rows_of(DELIVERIES[kind], count), name)
