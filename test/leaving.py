#!/usr/bin/env python3
# Runs the built server with clients that leave, and with ones that only stop sending. A simulation
# can't show this, since searching takes no time there.
import itertools
import os
import time
from pathlib import Path

from harness import DESCRIPTIONS, FIXED, Client, run, ticks_used

START = "from=2027-01-09T00:00:00Z"
HOPELESS = f"satellite=iss station=pole {START} credit=1"
KINDS = [
    HOPELESS,
    f"satellite=fixed station=home {START} credit=1 ongoing=yes",
    f"satellite=iss station=home {START} credit=1000000",
    f"satellite=iss station=home {START} credit=0",
]


def streams(count, fields):
    return [f"passes p{i} {fields}" for i in range(count)]


def client_with(calls):
    client = Client(DESCRIPTIONS + [FIXED])
    client.send(*calls)
    for _ in calls:
        client.read_until("open")
    return client


def open_sockets(server):
    links = Path(f"/proc/{server.pid}/fd").iterdir()
    return sum(link.is_socket() for link in links)


def read_what_has_come(client):
    """A close with nothing unread is the quiet kind, which doesn't reset the connection."""
    client.socket.setblocking(False)
    try:
        while client.socket.recv(1 << 16):
            pass
    except BlockingIOError:
        pass


def everyone_is_forgotten(server, crowd, sockets_before):
    """Closes the crowd's sockets, and gives the server five seconds to drop them and their work."""
    for client in crowd:
        read_what_has_come(client)
        client.close()
    deadline = time.monotonic() + 5
    while (left := open_sockets(server) - sockets_before) > 0:
        assert time.monotonic() < deadline, f"{left} of {len(crowd)} still have their places"
        time.sleep(0.05)

    time.sleep(0.2)  # The last turns end.
    before = ticks_used(server)
    time.sleep(1)
    assert ticks_used(server) - before <= 1, "the server is still working"


def clients_with_many_hopeless_streams_are_soon_forgotten(server):
    sockets = open_sockets(server)
    crowd = [client_with(streams(256, HOPELESS)) for _ in range(30)]
    everyone_is_forgotten(server, crowd, sockets)


def every_kind_of_client_is_soon_forgotten(server):
    sockets, crowd = open_sockets(server), []
    for kind, count, last_words, stops_sending_first in itertools.product(
        KINDS, [1, 16, 256], [b"", b"credit p0 add="], [False, True]
    ):
        client = client_with(streams(count, kind))
        client.socket.sendall(last_words)
        if stops_sending_first:
            client.stop_sending()
        crowd.append(client)

    time.sleep(1.5)  # By now, the server may have found that they're all still there.
    everyone_is_forgotten(server, crowd, sockets)


def a_client_that_only_stops_sending_loses_nothing(_server):
    client = Client()
    client.send(*streams(255, HOPELESS), f"passes p satellite=iss station=home {START} credit=2")
    client.stop_sending()
    assert [client.read()[0] for _ in range(256)] == ["open"] * 256

    passes, searched, start = [], {}, time.monotonic()
    while time.monotonic() < start + 10 or len(passes) < 2:
        kind, name, *fields = client.read()
        if kind == "progress":
            keys = [field.partition("=")[0] for field in fields]
            assert keys == ["searched", "visible", "resume"], fields
            assert fields[0] >= searched.get(name, ""), (name, fields)
            searched[name] = fields[0]
        else:
            passes.append(" ".join([kind, name, *fields]))

    assert passes == [
        "pass p rise=2027-01-09T09:30:48Z peak=2027-01-09T09:34:41Z set=2027-01-09T09:36:28Z"
        " elevation=30.18 resume=2027-01-09T09:36:29Z",
        "pass p rise=2027-01-09T11:06:27Z peak=2027-01-09T11:11:11Z set=2027-01-09T11:13:27Z"
        " elevation=77.36 resume=2027-01-09T11:13:28Z",
    ], passes
    assert client.read()[0] == "progress"
    client.close()


# real_sockets.py runs at the same time, and mostly times pointing on the first two processors.
os.sched_setaffinity(0, sorted(os.sched_getaffinity(0))[-2:])
run(clients_with_many_hopeless_streams_are_soon_forgotten)
run(every_kind_of_client_is_soon_forgotten)
run(a_client_that_only_stops_sending_loses_nothing)
