#!/usr/bin/env python3
# Times pointing by the clock, under every kind of search and on every number of processors.
# It takes a few minutes, and needs a quiet machine:
#
#     stet build && PROGRAM=tmp/main PORT=7373 slow/pointing.py
import multiprocessing
import select
import statistics
import sys
import time
from functools import partial
from pathlib import Path

sys.path.insert(0, str(Path(__file__).parent.parent / "test"))
from harness import CLUB, DESCRIPTIONS, FENCE, TLE_ISS, Client, run, time_of

PLACES = [CLUB, FENCE]
AIM = "point aim satellite=iss station=home hz=145800000 at=2027-01-09T09:31:48Z"
AIMED = "pointing aim at=2027-01-09T09:31:48Z azimuth={} elevation={} range_km={} shift_hz={}"
WITHOUT_DRAG = AIMED.format("212.82", "10.68", "1457.9", "2923") + " visible=yes"
WITH_DRAG = AIMED.format("212.85", "10.40", "1460.8", "2932") + " visible=yes"

AT_ONCE = "passes {} station=home from=2027-01-09T09:30:00Z credit=100"
LATER = "passes {} station=home from=2027-01-09T00:00:00Z credit=100"
ENDLESS = "passes {} station=home from=2027-01-09T09:30:00Z credit=1000000"
BRIEF = "passes {} station=fence from=2027-01-09T09:30:00Z credit=1000000000"
SHARED = "windows {} stations=home,club from=2027-01-09T09:30:00Z credit=1000000"
HOPELESS = "passes {} station=pole from=2027-01-09T00:00:00Z credit=1"

# Each is a number of clients, and the streams that every one of them opens.
LOADS = {
    "800 find passes at once": (800, [AT_ONCE] * 256),
    "100 find passes at once": (100, [AT_ONCE] * 256),
    "800 find passes later": (800, [LATER] * 256),
    "100 have one stream": (100, [ENDLESS]),
    "one has one stream": (1, [ENDLESS]),
    "300 find brief passes": (300, [BRIEF]),
    "100 find nothing": (100, [HOPELESS] * 256),
    "100 do some of each": (100, [AT_ONCE, HOPELESS, BRIEF, SHARED] * 64),
}


def search_and_read(count, calls, has_begun):
    crowd = [Client(DESCRIPTIONS + PLACES) for _ in range(count)]
    for client in crowd:
        client.send(*(f"{call.format(f'p{i}')} satellite=iss" for i, call in enumerate(calls)))
    has_begun.set()

    sockets, readable = {client.socket.fileno(): client.socket for client in crowd}, select.epoll()
    for number in sockets:
        readable.register(number, select.EPOLLIN)
    while all(sockets[number].recv(1 << 16) for number, _ in readable.poll()):
        pass


def pointing_is_quick(title, count, calls, _server):
    has_begun = multiprocessing.Event()
    crowd = multiprocessing.Process(target=search_and_read, args=(count, calls, has_begun))
    crowd.start()
    try:
        assert has_begun.wait(60)
        time.sleep(1)
        client = Client(DESCRIPTIONS + PLACES)

        def point(sets, expected):
            client.send(*sets, AIM)
            assert [client.read()[0] for _ in sets] == ["ok"] * len(sets)
            assert client.read() == expected.split()

        waits = []
        for _ in range(30):
            waits.append(time_of(lambda: point([], WITHOUT_DRAG)))
            time.sleep(0.1)
        loading = time_of(lambda: point([TLE_ISS] * 120, WITH_DRAG))
        assert crowd.is_alive()
    finally:
        crowd.kill()

    wait = statistics.median(waits)
    print(f"{title}: {wait * 1000:.2f} ms to point, {loading * 1000:.1f} ms after 120 sets")
    if wait >= 0.002 or loading >= 0.1:
        too_slow.append(title)


too_slow = []
for cpus in 4, 2, 1:
    for name, load in LOADS.items():
        run(partial(pointing_is_quick, f"{name}, on {cpus}", *load), cpus=cpus)
assert not too_slow, too_slow
