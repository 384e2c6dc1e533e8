#!/usr/bin/env python3
"""Runs the built table and sender over real sockets.

The test runner sets PROGRAM (the table), BIN (the sender's folder) and PORT. An argument sets the
number of segments in the long job.
"""
import contextlib
import json
import os
import pathlib
import random
import re
import select
import shutil
import signal
import socket
import subprocess
import sys
import time

PORT = int(os.environ["PORT"])
SENDER = os.path.join(os.environ["BIN"], "sender")
BRACKET = os.path.join(os.path.dirname(__file__), "..", "jobs", "bracket.cut")
TIME_LIMIT = 100  # Seconds, for each job.


@contextlib.contextmanager
def running(command, output):
    with open(output, "w") as file:
        process = subprocess.Popen(command, stdout=file, stderr=subprocess.STDOUT)
    try:
        yield process
    finally:
        process.kill()
        process.wait()


def lines_of(name):
    with open(name) as file:
        return file.read().splitlines()


def wait_for_line(name, start):
    deadline = time.monotonic() + 20
    while not any(line.startswith(start) for line in lines_of(name)):
        assert time.monotonic() < deadline, f"{name} never said {start}"
        time.sleep(0.05)


@contextlib.contextmanager
def new_table(*options):
    command = [os.environ["PROGRAM"], "--listen", f"127.0.0.1:{PORT}", *options]
    with running(command, "table.log") as process:
        wait_for_line("table.log", "listening")
        yield process


@contextlib.contextmanager
def table(*options):
    """Runs a table that has been given a blank sheet."""
    with new_table(*options) as process:
        operate("new-sheet")
        yield process
        process.terminate()
        assert process.wait(10) == 0, "the table didn't stop cleanly"


def sender(port, *arguments):
    return [SENDER, "--table", f"127.0.0.1:{port}", *arguments]


def operate(command):
    return subprocess.run(sender(PORT, command), check=True, capture_output=True, text=True).stdout


def write_job(size):
    """Writes job.cut, and returns the lines that the table should print for it."""
    points = [(i % 2 * 10, i % 99_991) for i in range(size + 1)]
    with open("job.cut", "w") as file:
        file.writelines(f"{'cut' if i else 'move'} {x} {y}\n" for i, (x, y) in enumerate(points))
    pairs = enumerate(zip(points, points[1:]), 1)
    return [f"cut {n}: {a[0]},{a[1]} -> {b[0]},{b[1]}" for n, (a, b) in pairs]


def cuts():
    return [line for line in lines_of("table.log") if line.startswith("cut ")]


def take_messages(pending):
    while len(pending) >= 2 and len(pending) >= (end := 2 + int.from_bytes(pending[:2], "big")):
        yield json.loads(pending[2:end])
        del pending[:end]


def command_frame(command):
    body = json.dumps({"type": "command", "command": command}).encode()
    return len(body).to_bytes(2, "big") + body


def relay(client, byte_limit):
    """Passes one connection on to the table, and drops it after that many bytes, even mid-frame.

    It counts credits by itself, as they go by, and plays the operator after a flameout.
    """
    credits = {}
    with client, socket.create_connection(("127.0.0.1", PORT)) as server:
        other = {client: server, server: client}
        pending = {client: bytearray(), server: bytearray()}
        for end in other:
            end.setsockopt(socket.IPPROTO_TCP, socket.TCP_NODELAY, 1)
        while byte_limit > 0:
            ready = select.select([client, server], [], [], 20)[0]
            assert ready, "the connection went silent"
            data = ready[0].recv(min(byte_limit, 4096))
            if not data:
                return
            byte_limit -= len(data)
            other[ready[0]].sendall(data)
            pending[ready[0]] += data
            for message in take_messages(pending[ready[0]]):
                kind, epoch = message["type"], message.get("epoch")
                if kind == "credit":
                    credits[epoch] = credits.get(epoch, 0) + message["count"]
                elif kind == "segment":
                    assert credits.get(epoch, 0) > 0, f"sent without a credit: {message}"
                    credits[epoch] -= 1
                elif kind == "refused":
                    assert message["reason"] == "busy", message
                elif kind == "flameout":
                    operate("resume")


def expect_three_starts(job, lines):
    """A sender may give up only if three connections in a row were too short for one segment."""
    stuck = re.fullmatch(
        r"sender: segment (\d+) was started 3 times and never finished; check the link", lines[-1]
    )
    assert job.returncode == 1 and stuck, lines[-3:]
    news = [line for line in lines if line.startswith(("starting", "cut", "flameout"))]
    assert news[-3:] == [f"starting at segment {stuck[1]} of 1000"] * 3, news[-3:]


def test_rough_job():
    expected = write_job(1000)
    flameouts = [1, 2, 2, 500, 501, 1000]
    faults = [word for n in flameouts for word in ("--flameout-at", str(n))]
    faults += [word for n in (2, 700, 1000) for word in ("--drop-at", str(n))]
    chance = random.Random(1)
    with table("--speed", "20000", *faults), socket.create_server(("127.0.0.1", PORT + 1)) as proxy:
        proxy.settimeout(0.1)
        deadline = time.monotonic() + TIME_LIMIT
        while True:
            with running(sender(PORT + 1, "send", "job.cut"), "sender.log") as job:
                while job.poll() is None:
                    assert time.monotonic() < deadline, "the job didn't finish"
                    with contextlib.suppress(socket.timeout, ConnectionError):
                        relay(proxy.accept()[0], chance.randrange(1, 10_000))
            if job.returncode == 0:
                break
            expect_three_starts(job, lines_of("sender.log"))  # The operator then sends it again.
    assert cuts() == expected, "a segment was skipped or repeated"
    seen = [line for line in lines_of("table.log") if line.startswith("flameout")]
    assert seen == [f"flameout during {n}" for n in flameouts], seen


def test_power_cut():
    send = sender(PORT, "send", BRACKET)
    with new_table("--speed", "2000", "--flameout-at", "6") as first:
        operate("new-sheet")
        with running(send, "sender.log") as job:
            wait_for_line("sender.log", "flameout with 5 of 15 cut")
            first.kill()
            first.wait()
            with new_table("--speed", "2000"):
                assert job.wait(TIME_LIMIT) == 1
                last = lines_of("sender.log")[-1]
                assert last == "sender: the sheet has been changed, or the table has restarted", last

                again = subprocess.run(send, capture_output=True, text=True, timeout=TIME_LIMIT)
                assert again.returncode == 1 and again.stderr == (
                    "sender: the table doesn't know what has been cut; "
                    "put on a blank sheet and give `new-sheet`\n"
                ), again
                assert operate("status") == "idle; sheet unknown\n" and cuts() == []

                operate("new-sheet")
                subprocess.run(send, check=True, capture_output=True, timeout=TIME_LIMIT)
                wait_for_line("table.log", "cut 15:")
    assert [line.split(":")[0] for line in cuts()] == [f"cut {n}" for n in range(1, 16)], cuts()


def numbers_cut():
    return [int(line.split()[1].rstrip(":")) for line in cuts()]


def test_twenty_restarts():
    with open("job.cut", "w") as file:
        file.write("move 0 0\n" + "cut 10 0\ncut 0 0\n" * 500)
    options = ("--speed", "2000", "--state", "restarts")
    chance = random.Random(1)
    last_printed = 0
    with contextlib.ExitStack() as stack:
        for run, stop_at in enumerate([*sorted(chance.sample(range(1, 950), 20)), 1000]):
            with new_table(*options):
                if run == 0:
                    count = 0
                    operate("new-sheet")
                    job = stack.enter_context(running(sender(PORT, "send", "job.cut"), "sender.log"))
                else:
                    waiting = r"idle; sheet unknown; saved: (\d+) of 1000 cut\n"
                    count = int(re.fullmatch(waiting, operate("status"))[1])
                    assert count - last_printed in (0, 1), (count, last_printed)
                    operate("same-sheet")

                deadline = time.monotonic() + TIME_LIMIT
                while count + len(cuts()) < stop_at:
                    assert time.monotonic() < deadline, "the job didn't go on"
                    time.sleep(0.005)
                time.sleep(chance.uniform(0, 0.01))
                if stop_at == 1000:
                    assert job.wait(TIME_LIMIT) == 0, lines_of("sender.log")[-3:]
                    assert os.listdir("restarts") == ["table.state"]
            last_printed = count + len(cuts())
            assert numbers_cut() == list(range(count + 1, last_printed + 1)), (count, cuts())
    assert lines_of("sender.log")[-1] == "done: 1000 of 1000 cut"


def contents_of(folder):
    return {file.name: file.read_bytes() for file in pathlib.Path(folder).iterdir()}


def expect_no_start(folder, reason):
    command = [os.environ["PROGRAM"], "--listen", f"127.0.0.1:{PORT + 1}", "--state", folder]
    result = subprocess.run(command, capture_output=True, text=True, timeout=TIME_LIMIT)
    assert result.returncode == 1 and result.stdout == "" and reason in result.stderr, result


def test_bad_folder():
    with new_table("--speed", "2000", "--state", "shop/state"):
        expect_no_start("shop/state", "another table")
        operate("new-sheet")
        send = sender(PORT, "send", BRACKET)
        subprocess.run(send, check=True, capture_output=True, timeout=TIME_LIMIT)
    assert numbers_cut() == list(range(1, 16))

    for file in pathlib.Path("shop/state").iterdir():
        file.write_text("junk")
    expect_no_start("shop/state", "damaged")
    assert contents_of("shop/state") == {"table.state": b"junk"}
    expect_no_start("shop/state/table.state", "can't use the state folder")

    shutil.rmtree("shop/state")
    with new_table("--state", "shop/state"):
        assert operate("status") == "idle; sheet unknown\n"


def test_frozen_table():
    """A scene can't show this: there, a frozen table's time limits run out before it reads."""
    with table() as process:
        operate("flameout")
        with socket.create_connection(("127.0.0.1", PORT), timeout=20) as client:
            client.sendall(command_frame("status"))
            assert client.recv(4096)
            time.sleep(0.2)  # Let the table begin to wait for the next request.
            process.send_signal(signal.SIGSTOP)
            os.waitpid(process.pid, os.WUNTRACED)
            client.sendall(command_frame("resume"))
            time.sleep(10.5)
            process.send_signal(signal.SIGCONT)
            with contextlib.suppress(ConnectionError):
                client.recv(4096)
        status = operate("status")
        assert status == "flamed out; blank sheet\n", status


def test_held_up_output():
    size = 20_000  # Its lines are more than a pipe holds.
    expected = write_job(size)
    send = sender(PORT, "send", "job.cut", "--retry-for", "2s")
    with table("--speed", "1000000000000"):
        with subprocess.Popen(send, stdout=subprocess.PIPE, stderr=subprocess.DEVNULL) as job:
            try:
                wait_for_line("table.log", "cut 1:")
                deadline = time.monotonic() + TIME_LIMIT
                while not (stopped := operate("status")).startswith("idle"):
                    assert time.monotonic() < deadline, "the table never let go of the sender"
                    time.sleep(0.2)
                time.sleep(2.5)  # This is longer than the sender would retry for.
                assert operate("status") == stopped and len(cuts()) < size, "the torch didn't stop"
                *lines, last = job.communicate(timeout=TIME_LIMIT)[0].decode().splitlines()
            finally:
                job.kill()
    assert job.returncode == 0 and last == f"done: {size} of {size} cut", last
    assert cuts() == expected, "a segment was skipped or repeated"

    # Each report that the sender read has its line. Those that it hadn't read when the table let go
    # of it went with the connection, and there's at most one for each of the buffer's 8 segments.
    stop = int(stopped.split()[1])
    back = lines.index(f"starting at segment {stop + 1} of {size}")
    cut_lines = [f"cut {n} of {size}" for n in range(1, size + 1)]
    assert stop - 8 <= back - 1 <= stop, (stop, back)
    assert lines[:back] == [f"starting at segment 1 of {size}", *cut_lines[: back - 1]]
    assert lines[back + 1 :] == cut_lines[stop:]


def test_full_output():
    """Every write to /dev/full fails, as on a full disk."""
    send = sender(PORT, "send", BRACKET, "--new-sheet")
    with new_table("--speed", "2000"), open("/dev/full", "w") as full:
        job = subprocess.run(send, stdout=full, stderr=subprocess.PIPE, timeout=TIME_LIMIT)
        assert job.returncode == 101, job
        wait_for_line("table.log", "cut 15:")
        assert operate("status") == "idle; 15 of 15 cut, 0 in the buffer\n"
    assert numbers_cut() == list(range(1, 16))


def test_short_jobs():
    """Each job follows the last at once. One that's sent before the table has started isn't cut."""
    send = sender(PORT, "send", BRACKET, "--new-sheet")
    early = subprocess.run(send, capture_output=True, text=True, timeout=TIME_LIMIT)
    assert early.returncode == 1 and early.stderr == "sender: can't reach the table\n", early
    with new_table("--speed", "20000", "--state", "short", "--drop-at", "15"):
        first = subprocess.run(send, capture_output=True, text=True, timeout=TIME_LIMIT)
        assert first.returncode == 0 and first.stdout.count("idle; blank sheet") == 1, first
        for _ in range(9):
            done = subprocess.run(send, capture_output=True, text=True, timeout=TIME_LIMIT)
            assert done.returncode == 0 and done.stdout.splitlines() == [
                "idle; blank sheet",
                "starting at segment 1 of 15",
                *(f"cut {n} of 15" for n in range(1, 16)),
                "done: 15 of 15 cut",
            ], done
        assert operate("status") == "idle; 15 of 15 cut, 0 in the buffer\n"


def test_long_job(size):
    expected = write_job(size)
    with table("--speed", "1000000000000", "--buffer", "256"):
        with running(sender(PORT, "send", "job.cut"), "sender.log") as job:
            assert job.wait(TIME_LIMIT) == 0, lines_of("sender.log")[-3:]
    assert cuts() == expected, "a segment was skipped or repeated"


test_rough_job()
test_power_cut()
test_twenty_restarts()
test_bad_folder()
test_frozen_table()
test_held_up_output()
test_full_output()
test_short_jobs()
test_long_job(int(sys.argv[1]) if len(sys.argv) > 1 else 50_000)
