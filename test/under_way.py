#!/usr/bin/env python3
# Runs the built server on the largest uses of ongoing=yes, and compares each with a stream that was
# opened earlier.
from datetime import datetime
from functools import partial

from harness import CLUB, HOME, Client, run

EPOCH = "2027-01-09T00:00:00Z"


def found_by(lines):
    """Returns each stream's passes or windows, as the fields of their lines."""
    client = Client([HOME, CLUB])
    client.send(*lines)
    client.stop_sending()
    answers = [line.split() for line in client.lines]
    client.close()

    found = {}
    for kind, name, *fields in answers:
        assert kind in ("ok", "open", "progress", "pass", "window"), (kind, name, fields)
        if kind in ("pass", "window"):
            found.setdefault(name, []).append([field.partition("=")[2] for field in fields])
    return found


def a_full_file_of_sets_gives_the_passes_that_are_up(call, _server):
    names = [f"s{i}" for i in range(256)]
    sets = [
        f"satellite {name} epoch={EPOCH} inclination={50 + i % 50} node={i * 37 % 360}"
        f" eccentricity=0.001 perigee=90 anomaly={i * 101 % 360} revs_per_day={12 + i % 7 / 2}"
        " drag=0.0003"
        for i, name in enumerate(names)
    ]

    def streams(fields):
        return found_by(sets + [f"{call.format(name)} satellite={name} {fields}" for name in names])

    earlier, joined = streams(f"from={EPOCH} credit=12"), 0
    for hour in range(1, 9):
        start = f"2027-01-09T{hour:02}:00:00Z"
        later = streams(f"from={start} credit=2 ongoing=yes")
        for name in names:
            assert later[name] == [found for found in earlier[name] if found[2] >= start][:2], name
            joined += later[name][0][0] < start
    assert joined > 10, joined


def a_pass_of_a_month_is_the_same_from_its_last_second(_server):
    drifter = (
        f"satellite slow epoch={EPOCH} inclination=0 node=0 eccentricity=0 perigee=0 anomaly=0"
        " revs_per_day=1.012"
    )
    call = "passes p satellite=slow station=home credit=1"
    whole = found_by([drifter, f"{call} from={EPOCH}"])
    [[rise, _, last, _, _]] = whole["p"]
    assert (datetime.fromisoformat(last[:-1]) - datetime.fromisoformat(rise[:-1])).days > 30, whole
    assert found_by([drifter, f"{call} from={last} ongoing=yes"]) == whole


for call in "passes {} station=home", "windows {} stations=home,club":
    run(partial(a_full_file_of_sets_gives_the_passes_that_are_up, call))
run(a_pass_of_a_month_is_the_same_from_its_last_second)
