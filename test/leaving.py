#!/usr/bin/env python3
# Runs the built server with clients that leave, and with ones that only stop sending. A simulation
# can't show this, since searching takes no time there.
import os
import time

from harness import Client, run, ticks_used

START = "from=2027-01-09T00:00:00Z"
HOPELESS = f"satellite=iss station=pole {START} credit=1"


def streams(count, fields):
    return [f"passes p{i} {fields}" for i in range(count)]


def client_with(calls):
    client = Client()
    client.send(*calls)
    for _ in calls:
        client.read_until("open")
    return client


def open_files(server):
    return len(os.listdir(f"/proc/{server.pid}/fd"))


def everyone_is_forgotten(server, crowd, files_with_crowd):
    """Closes the crowd's sockets, and gives the server five seconds to drop them and their work."""
    for client in crowd:
        client.close()
    deadline = time.monotonic() + 5
    while (left := open_files(server) - (files_with_crowd - len(crowd))) > 0:
        assert time.monotonic() < deadline, f"{left} of {len(crowd)} still have their places"
        time.sleep(0.05)

    time.sleep(0.2)  # The last turns end.
    before = ticks_used(server)
    time.sleep(1)
    assert ticks_used(server) - before <= 1, "the server is still working"


def clients_with_many_hopeless_streams_are_soon_forgotten(server):
    crowd = [client_with(streams(256, HOPELESS)) for _ in range(30)]
    everyone_is_forgotten(server, crowd, open_files(server))


# real_sockets.py runs at the same time, and mostly times pointing on the first two processors.
os.sched_setaffinity(0, sorted(os.sched_getaffinity(0))[-2:])
run(clients_with_many_hopeless_streams_are_soon_forgotten)
