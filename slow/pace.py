#!/usr/bin/env python3
"""Runs the built table and sender over a slow link and on a slow disk, in about two minutes.

src/pace.tests has the same jobs, but not the system's own socket buffers. This needs strace.

    python3 slow/pace.py tmp/table tmp/sender
"""
import contextlib
import socket
import subprocess
import sys
import tempfile
import threading
import time

TABLE, SENDER = sys.argv[1:]


@contextlib.contextmanager
def table(*options, under=()):
    """Yields the port of a table that has room for 256 segments."""
    command = [*under, TABLE, "--listen", "127.0.0.1:0", "--buffer", "256", *options]
    with subprocess.Popen(command, stdout=subprocess.PIPE, text=True) as process:
        try:
            yield int(process.stdout.readline().rsplit(":", 1)[1])
        finally:
            process.kill()


def pass_on(source, sink, rate=None):
    with contextlib.suppress(OSError):
        while data := source.recv(96 if rate else 4096):
            time.sleep(len(data) / rate if rate else 0)
            sink.sendall(data)
        sink.shutdown(socket.SHUT_WR)


def relay(listener, port):
    """Carries one connection. It holds little itself, so the reports back up in the table."""
    with listener, listener.accept()[0] as near, socket.socket() as far:
        far.setsockopt(socket.SOL_SOCKET, socket.SO_RCVBUF, 2048)
        far.connect(("127.0.0.1", port))
        threading.Thread(target=pass_on, args=(near, far), daemon=True).start()
        pass_on(far, near, rate=960)


def slow_link_to(port):
    listener = socket.create_server(("127.0.0.1", 0))
    threading.Thread(target=relay, args=(listener, port), daemon=True).start()
    return listener.getsockname()[1]


def sender(port, *arguments):
    command = [SENDER, "--table", f"127.0.0.1:{port}", *arguments]
    return subprocess.run(command, capture_output=True, text=True, timeout=300)


def expect_one_connection(port, length):
    with tempfile.NamedTemporaryFile("w") as job:
        job.write("move 0 0\n" + f"cut {length} 0\ncut 0 0\n" * 500)
        job.flush()
        done = sender(port, "send", job.name, "--retry-for", "1s")
    assert done.returncode == 0 and done.stderr == "", done.stderr
    assert done.stdout.splitlines() == [
        "starting at segment 1 of 1000",
        *(f"cut {n} of 1000" for n in range(1, 1001)),
        "done: 1000 of 1000 cut",
    ]


def test_slow_link():
    with table() as port:
        sender(port, "new-sheet")
        expect_one_connection(slow_link_to(port), length=1)


def test_slow_disk():
    """A save has two syncs, so it takes 30 ms."""
    strace = "strace -D -f -o /dev/null -e inject=fsync,fdatasync:delay_exit=15000".split()
    with tempfile.TemporaryDirectory() as folder, table("--state", folder, under=strace) as port:
        sender(port, "new-sheet")
        expect_one_connection(port, length=0)


test_slow_link()
test_slow_disk()
