#!/usr/bin/env python3
# Runs the built server, for what a simulation can't show: real sockets, threads and time.
# It takes the program's path from PROGRAM, and a free port from PORT.
import os
import socket
import subprocess
import time

PORT = int(os.environ["PORT"])
DESCRIPTIONS = [
    "satellite iss epoch=2027-01-09T00:00:00Z inclination=51.64 node=200 eccentricity=0.0005"
    " perigee=90 anomaly=270 revs_per_day=15.5",
    "station home latitude=52 longitude=-1",
    "station pole latitude=90 longitude=0",  # The ISS never rises here.
]


def passes(name, station, credit):
    return f"passes {name} satellite=iss station={station} from=2027-01-09T00:00:00Z credit={credit}"


class Client:
    def __init__(self):
        self.socket = socket.create_connection(("127.0.0.1", PORT), timeout=60)
        self.socket.setsockopt(socket.IPPROTO_TCP, socket.TCP_NODELAY, 1)
        self.lines = self.socket.makefile("r")
        self.send(*DESCRIPTIONS)
        assert [self.read()[0] for _ in DESCRIPTIONS] == ["ok"] * len(DESCRIPTIONS)

    def send(self, *lines):
        self.socket.sendall("".join(line + "\n" for line in lines).encode())

    def read(self):
        words = self.lines.readline().split()
        assert words, "the server closed the connection"
        return words

    def read_until(self, kind):
        while (words := self.read())[0] != kind:
            assert words[0] != "error", words
        return words

    def close(self):
        self.lines.close()
        self.socket.close()


def wait_until_idle(server):
    """Waits for a second in which the server uses no processor time."""
    def ticks():
        with open(f"/proc/{server.pid}/stat") as stat:
            return sum(map(int, stat.read().rpartition(")")[2].split()[11:13]))

    for _ in range(60):
        before = ticks()
        time.sleep(1)
        if ticks() == before:
            return
    raise AssertionError("the server is still working")


def a_client_that_has_finished_sending_gets_what_it_has_credit_for(_server):
    client = Client()
    client.send(passes("p", "home", 50), passes("q", "home", 0))
    client.socket.shutdown(socket.SHUT_WR)
    assert [line.split()[0] for line in client.lines] == ["open"] * 2 + ["pass"] * 50
    client.close()


def a_client_that_leaves_takes_its_searches_with_it(server):
    client = Client()
    client.send(passes("h", "pole", 1))
    client.read_until("progress")
    client.close()
    wait_until_idle(server)


def run(check):
    command = [os.environ["PROGRAM"], "--listen", f"127.0.0.1:{PORT}"]
    with subprocess.Popen(command, stdout=subprocess.PIPE) as server:
        try:
            assert server.stdout.readline().startswith(b"listening"), "the server didn't start"
            check(server)
            server.terminate()
            assert server.wait(10) == 0, "the server didn't stop cleanly"
        finally:
            server.kill()


run(a_client_that_has_finished_sending_gets_what_it_has_credit_for)
run(a_client_that_leaves_takes_its_searches_with_it)
