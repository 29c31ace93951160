#!/usr/bin/env python3
# Runs the built server, for what a simulation can't show: real sockets, threads and time.
import fcntl
import select
import socket
import statistics
import struct
import termios
import time
from functools import partial

from harness import FENCE, FIXED, HOME, ISS, TLE_ISS, Client
from harness import median_time, paused, run, time_of, wait_until_idle

MEGABYTES = 64  # a limit on the server's memory that a few connections can fill
POINT = "point aim satellite=iss station=home hz=145800000"
SET = ISS + " drag=0.0003"
FALLING_SET = (  # Its span takes more work to find.
    "tle low 1 99001U 24001A   27009.00000000  .00000000  00000-0  10000-2 0  9997"
    " 2 99001  97.4000  40.0000 0010000 120.0000 240.0000 16.00000000  1003"
)

# Each of these searches uses all of every turn, and finds nothing.
LONG_SEARCHES = [
    "passes {} satellite=iss station=pole",
    "passes {} satellite=fixed station=home",
    "windows {} satellite=iss stations=home,far",
    "windows {} satellite=fixed stations=home,home",
]
LONG_SEARCH_OF_SET = "passes {} satellite=set station=everywhere"
LONG_LOOK_BACK = "passes {} satellite=fixed station=home ongoing=yes"
LONG_SEARCH_DESCRIPTIONS = [
    FIXED,
    "station far latitude=-35 longitude=150",
    SET.replace("iss", "set"),
    "station everywhere latitude=0 longitude=0 skyline=-90",
]


def passes(name, station, credit):
    return f"passes {name} satellite=iss station={station} from=2027-01-09T00:00:00Z credit={credit}"


def try_to_join(name="home"):
    """Returns a new client, or None if the server says that it's full and closes the connection."""
    client = Client(descriptions=[])
    answer = client.ask(HOME.replace("home", name))
    if answer == ["ok", name]:
        return client

    assert answer == ["bye", "full"] and client.lines.read() == "", answer
    client.close()
    return None


def time_for_all_to_point(clients):
    """Returns the best of several tries, since the machine may be busy."""
    def point():
        for client in clients:
            client.send(POINT)
        for client in clients:
            client.read_until("pointing")

    return min(time_of(point) for _ in range(5))


def a_client_that_has_finished_sending_gets_what_it_has_credit_for(_server):
    client = Client()
    client.send(passes("p", "home", 50), passes("q", "home", 0))
    client.socket.sendall(b"credit q add=1")  # This line never ends, so it's ignored.
    client.stop_sending()
    assert [line.split()[0] for line in client.lines] == ["open"] * 2 + ["pass"] * 50
    client.close()


def a_client_that_has_finished_sending_gets_the_end_of_its_span_and_no_bye(_server):
    client = Client()
    client.send(TLE_ISS, "passes p satellite=iss station=home from=2027-02-07T23:00:00Z credit=5")
    client.stop_sending()
    assert list(client.lines) == [
        "ok iss from=2026-12-10T00:00:00Z until=2027-02-08T00:00:00Z\n",
        "open p resume=2027-02-07T23:00:00Z\n",
        "pass p rise=2027-02-07T23:33:53Z peak=2027-02-07T23:38:38Z set=2027-02-07T23:40:52Z"
        " elevation=80.32 resume=2027-02-07T23:40:53Z\n",
        "progress p searched=2027-02-08T00:00:00Z visible=no resume=2027-02-08T00:00:00Z\n",
        "end p out_of_span\n",
    ]
    client.close()


def a_shutdown_ends_the_stream_of_a_client_that_has_finished_sending(server):
    client = Client()
    client.send(passes("h", "pole", 1))
    client.stop_sending()
    client.read_until("progress")
    server.terminate()
    assert client.read_until("bye") == ["bye", "shutting_down"]
    client.close()
    server.wait(10)


def a_shutdown_answers_commands_that_the_server_hasnt_read_yet(server):
    client = Client()
    client.send(*(passes(f"h{i}", "pole", 1) for i in range(8)))
    client.read_until("progress")

    with paused(server):
        client.send(*[POINT] * 100)
        server.terminate()
    answers = [line.split()[0] for line in client.lines if not line.startswith("progress")]
    assert answers == ["pointing"] * 100 + ["bye"], answers
    client.close()
    server.wait(10)


def a_shutdown_answers_a_client_that_is_behind_with_its_reading(server):
    client = Client()
    client.send(passes("p", "home", 1_000_000_000))
    wait_until_idle(server)

    client.send(*[POINT] * 200)
    server.terminate()
    time.sleep(0.2)  # The shutdown has begun by the time that the client reads.
    answers = [line.split()[0] for line in client.lines if not line.startswith("pass")]
    assert answers == ["open"] + ["pointing"] * 200 + ["bye"], len(answers)
    client.close()
    server.wait(10)


def a_shutdown_answers_all_that_has_arrived(calls, server):
    client = Client()
    client.send(*calls)

    # Send numbered commands, and read nothing, until the server takes no more.
    def command(number):
        return (POINT.replace("aim", f"{number:08}") + "\n").encode()

    for buffer in socket.SO_SNDBUF, socket.SO_RCVBUF:  # Left alone, they can grow to many MB.
        client.socket.setsockopt(socket.SOL_SOCKET, buffer, 1 << 17)
    sent, size = 0, len(command(0))
    while select.select([], [client.socket], [], 0.5)[1]:
        sent += client.socket.send(command(sent // size)[sent % size:])
    (undelivered,) = struct.unpack("i", fcntl.ioctl(client.socket, termios.TIOCOUTQ, bytes(4)))
    arrived = (sent - undelivered) // size

    server.terminate()
    time.sleep(0.2)
    lines = [line.split() for line in client.lines]
    answered = [int(words[1]) for words in lines if words[0] == "pointing"]
    assert answered == list(range(len(answered))), calls
    assert len(answered) >= arrived, (calls, len(answered), arrived)
    assert lines[-1] == ["bye", "shutting_down"], (calls, lines[-1])
    client.close()
    server.wait(10)


def a_client_that_stops_reading_stops_its_search_and_loses_nothing(server):
    # A fence makes many short passes, which fill the system's buffers sooner.
    slow, steady = Client(), Client()
    for client in slow, steady:
        client.send(FENCE)

    slow.send(passes("p", "fence", 1_000_000_000))
    wait_until_idle(server)

    slow.send("cancel p")
    steady.send(passes("p", "fence", 1_000_000_000))
    while (words := slow.read())[0] != "end":
        assert words == steady.read()

    assert slow.ask(POINT)[0] == "pointing"


def pointing_goes_ahead_of_everyones_searches(_server):
    crowd = [Client() for _ in range(300)]
    for client in crowd:
        client.send(*(passes(f"h{i}", "pole", 1) for i in range(8)))

    # Pointing is timed against a search, and not against the clock, since machines differ.
    client = crowd[0]
    pointing_time = median_time(21, lambda: (client.send(POINT), client.read_until("pointing")))
    other = Client()
    other.send(passes("p", "home", 0))
    pass_time = median_time(5, lambda: (other.send("credit p add=1"), other.read_until("pass")))
    assert pointing_time * 5 < pass_time, (pointing_time, pass_time)

    client.send("cancel h0")
    assert client.read_until("end") == ["end", "h0", "canceled"]
    return crowd  # The server has to shut down while they're all searching.


def pointing_stays_quick_while_everyone_runs(search, _server):
    crowd = [Client() for _ in range(300)]
    bystander = Client()
    for client in crowd:
        client.send(*LONG_SEARCH_DESCRIPTIONS)
    quiet_burst = time_for_all_to_point(crowd)
    for client in crowd:
        client.send(*(f"{search.format(name)} from=2027-01-09T00:00:00Z credit=1" for name in "ab"))

    times = []
    for client in [crowd[0], bystander] * 20:
        time.sleep(0.005)  # This lets the server go back to searching.
        times.append(time_of(lambda: (client.send(POINT), client.read_until("pointing"))))

    # A pass has to wait for a round of turns. Nine pointing calls in ten take a small part of that.
    bystander.send(passes("p", "home", 0))
    round_time = median_time(
        3, lambda: (bystander.send("credit p add=1"), bystander.read_until("pass"))
    )
    assert sorted(times)[35] * 5 < round_time, (search, sorted(times), round_time)

    # Trackers tend to ask at the top of the second, and turns mustn't get in among their calls.
    delay = time_for_all_to_point(crowd) - quiet_burst
    assert delay * 10 < round_time, (search, delay, round_time)
    return crowd


def pointing_stays_quick_while_everyone_finds_passes(_server):
    crowd = [Client() for _ in range(800)]
    bystander = Client()
    call = "satellite=iss station=home from=2027-01-09T09:30:00Z credit=100"
    for client in crowd:
        client.send(*(f"passes p{i} {call}" for i in range(256)))
    for client in crowd:
        client.read_until("pass")

    def time_to_point(after=()):
        time.sleep(0.01)  # This lets the server go back to searching.
        return time_of(lambda: (bystander.send(*after, POINT), bystander.read_until("pointing")))

    pointing_time = statistics.median(time_to_point() for _ in range(21))
    loading_time = statistics.median(time_to_point(after=[SET] * 120) for _ in range(3))
    bystander.send(passes("p", "home", 0))
    round_time = median_time(
        5, lambda: (bystander.send("credit p add=1"), bystander.read_until("pass"))
    )
    assert pointing_time * 5 < round_time, (pointing_time, round_time)
    assert loading_time * 5 < round_time, (loading_time, round_time)


def pointing_stays_quick_while_everyone_loads_sets(server):
    crowd = [Client() for _ in range(100)]
    bystander = Client()

    def share_of_the_wait():
        with paused(server):
            for client in crowd:
                client.send(*[FALLING_SET] * 256)
        time.sleep(0.002)

        pointing_time = time_of(lambda: (bystander.send(POINT), bystander.read_until("pointing")))
        rest = time_of(lambda: [client.read_until("ok") for client in crowd for _ in range(256)])
        return pointing_time / (pointing_time + rest)

    shares = [share_of_the_wait() for _ in range(5)]
    assert statistics.median(shares) < 0.15, shares


def a_shutdown_answers_a_file_of_sets_that_has_arrived(server):
    client = Client()
    with paused(server):
        client.send(*[FALLING_SET] * 256)
        server.terminate()
    assert [line.split()[0] for line in client.lines] == ["ok"] * 256 + ["bye"]
    client.close()
    server.wait(10)


def open_the_largest_session(client, names, satellite):
    skyline = ",".join(f"{azimuth}.000001:-10.{azimuth:06}" for azimuth in range(360))
    station = f"latitude=52 longitude=-1 height=100 skyline={skyline}"
    for name in names:
        client.send(f"station {name} {station}".ljust(8192), satellite.replace("iss", name))
        assert [client.read(), client.read()[:2]] == [["ok", name]] * 2

    last = names[-1]
    for name in names:
        call = f"windows {name} satellite={last} stations={last},{names[0]}"
        client.send(f"{call} from=2027-01-09T00:00:00Z credit=2")
    windows = [client.read_until("window")[1] for _ in names * 2]
    assert sorted(windows) == sorted(names * 2)

    answer = client.ask(f"passes extra satellite={last} station={last} credit=1")
    assert answer[:3] == ["error", "extra", "too_many"]


def the_largest_session_fits_in_what_is_allowed_for_it(satellite, server):
    def peak_megabytes():
        with open(f"/proc/{server.pid}/status") as status:
            return int(status.read().partition("VmHWM:")[2].split()[0]) / 1024

    # The server shares half of its memory among the connections that it lets in. So however many
    # those are, they have to fit in that half when they're all of the largest size.
    names = [f"{i:064}" for i in range(256)]
    crowd, at_start = [], peak_megabytes()
    while client := try_to_join(names[0]):
        open_the_largest_session(client, names, satellite)
        crowd.append(client)
        used = peak_megabytes() - at_start
        assert used <= MEGABYTES / 2, f"{len(crowd)} connections were let in, and took {used} MB"

    assert len(crowd) == MEGABYTES / 2 / 8, len(crowd)  # NOTES.md says 8 MB for each.


def a_full_server_turns_a_newcomer_away_and_drops_nobody(_server):
    silent, halfway = Client(descriptions=[]), Client(descriptions=[])
    halfway.socket.sendall(b" ")
    crowd = list(iter(try_to_join, None))
    assert 50 <= len(crowd) < 100, len(crowd)

    time.sleep(6)  # After 5 s, a listener may give away the place of a client that's said nothing.
    assert try_to_join() is None
    for client in crowd + [silent, halfway]:
        assert client.ask(HOME) == ["ok", "home"]

    leaver = crowd.pop()
    leaver.stop_sending()
    assert leaver.lines.read() == ""
    leaver.close()
    assert try_to_join() is not None


run(a_client_that_has_finished_sending_gets_what_it_has_credit_for)
run(a_client_that_has_finished_sending_gets_the_end_of_its_span_and_no_bye)
run(a_shutdown_ends_the_stream_of_a_client_that_has_finished_sending)
run(a_shutdown_answers_commands_that_the_server_hasnt_read_yet)
run(a_shutdown_answers_a_client_that_is_behind_with_its_reading)
for calls in [], [passes("p", "home", 0)], [passes("p", "home", 9999)], [passes("h", "pole", 1)]:
    run(partial(a_shutdown_answers_all_that_has_arrived, calls))
run(a_client_that_stops_reading_stops_its_search_and_loses_nothing)
run(pointing_goes_ahead_of_everyones_searches)
run(pointing_goes_ahead_of_everyones_searches, cores=1)
run(pointing_goes_ahead_of_everyones_searches, cpus=1)
for search in LONG_SEARCHES:
    for cpus in 1, 2:
        run(partial(pointing_stays_quick_while_everyone_runs, search), cpus=cpus)
for search in LONG_SEARCH_OF_SET, LONG_LOOK_BACK:
    run(partial(pointing_stays_quick_while_everyone_runs, search), cpus=1)
run(pointing_stays_quick_while_everyone_finds_passes)
for cpus in 1, None:
    run(pointing_stays_quick_while_everyone_loads_sets, cpus=cpus)
run(a_shutdown_answers_a_file_of_sets_that_has_arrived)
for satellite in ISS, SET:
    run(partial(the_largest_session_fits_in_what_is_allowed_for_it, satellite), megabytes=MEGABYTES)
run(a_full_server_turns_a_newcomer_away_and_drops_nobody, files=100)
