# Starts the built server, and talks to it, for the scripts that import this.
# It takes the program's path from PROGRAM, and a free port from PORT.
import os
import resource
import signal
import socket
import statistics
import subprocess
import time
from contextlib import contextmanager

PORT = int(os.environ["PORT"])

# These four are README.md's.
ISS = (
    "satellite iss epoch=2027-01-09T00:00:00Z inclination=51.64 node=200 eccentricity=0.0005"
    " perigee=90 anomaly=270 revs_per_day=15.5"
)
TLE_ISS = (
    "tle iss 1 25544U 98067A   27009.00000000  .00000000  00000-0  30000-3 0  9994"
    " 2 25544  51.6400 200.0000 0005000  90.0000 270.0000 15.50000000  1005"
)
HOME = "station home latitude=52 longitude=-1 height=100 skyline=0:5,90:20,180:8,270:2"
CLUB = "station club latitude=41.9 longitude=12.5 skyline=10"

FIXED = (  # It never sets at home.
    "satellite fixed epoch=2027-01-09T00:00:00Z inclination=0 node=108 eccentricity=0"
    " perigee=0 anomaly=0 revs_per_day=1.0027"
)
POLE = "station pole latitude=90 longitude=0"  # The ISS never rises here.
FENCE = (  # It cuts a flyover into many passes of a second or two.
    "station fence latitude=52 longitude=-1 skyline="
    + ",".join(f"{azimuth}:{90 * (azimuth % 2)}" for azimuth in range(360))
)

DESCRIPTIONS = [ISS, HOME, POLE]  # A client sends these, unless it's given others.


class Client:
    def __init__(self, descriptions=DESCRIPTIONS):
        self.socket = socket.create_connection(("127.0.0.1", PORT), timeout=60)
        self.socket.setsockopt(socket.IPPROTO_TCP, socket.TCP_NODELAY, 1)
        self.lines = self.socket.makefile("r")
        self.send(*descriptions)
        assert [self.read()[0] for _ in descriptions] == ["ok"] * len(descriptions)

    def send(self, *lines):
        self.socket.sendall("".join(line + "\n" for line in lines).encode())

    def read(self):
        words = self.lines.readline().split()
        assert words, "the server closed the connection"
        return words

    def read_until(self, kind):
        while (words := self.read())[0] != kind:
            assert words[0] != "error", words
        return words

    def ask(self, line):
        self.send(line)
        return self.read()

    def stop_sending(self):
        self.socket.shutdown(socket.SHUT_WR)

    def close(self):
        self.lines.close()
        self.socket.close()


@contextmanager
def paused(server):
    """Whatever is sent inside the block has all arrived before the server sees any of it."""
    server.send_signal(signal.SIGSTOP)
    os.waitpid(server.pid, os.WUNTRACED)
    yield
    server.send_signal(signal.SIGCONT)


def ticks_used(server):
    with open(f"/proc/{server.pid}/stat") as stat:
        return sum(map(int, stat.read().rpartition(")")[2].split()[11:13]))


def wait_until_idle(server):
    """Waits for a second in which the server uses no processor time."""
    for _ in range(60):
        before = ticks_used(server)
        time.sleep(1)
        if ticks_used(server) == before:
            return
    raise AssertionError("the server is still working")


def time_of(action):
    start = time.monotonic()
    action()
    return time.monotonic() - start


def median_time(count, action):
    return statistics.median(time_of(action) for _ in range(count))


def run(check, cores=None, cpus=None, files=None, megabytes=None):
    """Calls `check` with a new server, which then has to shut down cleanly.

    `cores` is how many the server is told to use, and `cpus` how many it really has.
    """
    def restrict():
        os.sched_setaffinity(0, allowed)
        if files:
            resource.setrlimit(resource.RLIMIT_NOFILE, (files, files))

    command = [os.environ["PROGRAM"], "--listen", f"127.0.0.1:{PORT}"]
    environment = os.environ | ({"STET_CORES": str(cores)} if cores else {})
    if megabytes:
        environment["STET_MEMORY"] = f"{megabytes}M"
    allowed = sorted(os.sched_getaffinity(0))[:cpus]
    with subprocess.Popen(
        command,
        stdout=subprocess.PIPE,
        env=environment,
        preexec_fn=restrict,
    ) as server:
        try:
            assert server.stdout.readline().startswith(b"listening"), "the server didn't start"

            # Python closes a client that nothing refers to. So a check returns any clients that
            # should still be connected during the shutdown, and this name keeps them open.
            _still_connected = check(server)
            server.terminate()
            assert server.wait(10) == 0, "the server didn't stop cleanly"
        finally:
            server.kill()
