"""What the scripts here share. Each takes minutes, so the gate doesn't run them.

Run one from the project's top, after `stet build`. They need Linux.
"""
import contextlib
import ctypes
import os
import socket
import struct
import subprocess
import sys
import threading
import time
import traceback
from concurrent.futures import ThreadPoolExecutor

SO_ATTACH_FILTER, SO_DETACH_FILTER = 26, 27
ROUND_OPENS = "Or try `help`.\n"


class Client:
    def __init__(self, port):
        self.socket = socket.create_connection(("127.0.0.1", port))
        self.unread = ""
        self.is_slow = False  # A slow client reads 200 bytes every 200 ms.

    def send(self, line):
        self.socket.sendall(f"{line}\n".encode())

    def read_until(self, ending, seconds=10):
        deadline = time.monotonic() + seconds
        while ending not in self.unread:
            left = deadline - time.monotonic()
            assert left > 0, f"no {ending!r} in {seconds:.0f} s"
            self.socket.settimeout(left)
            with contextlib.suppress(socket.timeout):
                arrived = self.socket.recv(200 if self.is_slow else 1 << 16)
                assert arrived, "the server hung up"
                self.unread += arrived.decode()
            if self.is_slow:
                time.sleep(0.2)
        told, _, self.unread = self.unread.partition(ending)
        return told + ending

    def ask(self, line, ending, seconds=10):
        self.send(line)
        return self.read_until(ending, seconds)

    def cut_link(self):
        """Discards every packet that arrives, so that the server hears nothing more."""
        time.sleep(0.5)  # What's unacknowledged would be sent again.
        drop_all = ctypes.create_string_buffer(struct.pack("HBBI", 6, 0, 0, 0))
        program = struct.pack("HP", 1, ctypes.addressof(drop_all))
        self.socket.setsockopt(socket.SOL_SOCKET, SO_ATTACH_FILTER, program)

    def mend_link(self):
        self.socket.setsockopt(socket.SOL_SOCKET, SO_DETACH_FILTER, 0)


def join(port, name, room):
    client = Client(port)
    client.opening = client.ask(f"join {name} {room}", f"{name} joins.")
    return client


def in_background(work, *arguments):
    """Runs work until it returns, or the server goes."""
    def until_closed():
        with contextlib.suppress(OSError):
            work(*arguments)

    threading.Thread(target=until_closed, daemon=True).start()


def run(cases):
    """Runs each (check, *arguments) at once against one server, in a room of its own."""
    command = [os.environ.get("PROGRAM", "tmp/main"), "--listen", "127.0.0.1:0"]
    server = subprocess.Popen(command, stdout=subprocess.PIPE, text=True)

    def passes(number):
        check, *arguments = cases[number]
        title = f"{check.__name__}{str(arguments)[:50]}"
        try:
            print(f"ok      {title} {check(port, f'case{number}', *arguments) or ''}\n", end="")
            return True
        except Exception:
            print(f"FAILED  {title}\n{traceback.format_exc()}", end="")
            return False

    try:
        port = int(server.stdout.readline().rpartition(":")[2])
        with ThreadPoolExecutor(len(cases)) as pool:
            verdicts = list(pool.map(passes, range(len(cases))))
    finally:
        server.kill()
        server.wait()
    sys.exit(0 if all(verdicts) else 1)
