#!/usr/bin/env python3
"""Checks what a simulation can't: real sockets, real time, a stall, many clients and a huge table.

Each stage gets a new server, so it starts vented, with no leaks, rates or limits, and sets up
whatever else it needs.
"""
import contextlib
import json
import os
import resource
import signal
import socket
import subprocess
import threading
import time

PORT = int(os.environ["PORT"])
MAX_FILES = 512  # This leaves the server room for about 300 clients.
BENCH = {
    "ground_pa": 100_000,
    "vent_window_pa": 50,
    "pump": {"min_pa": 0, "max_pa": 200_000, "static_pa_per_s": 50_000, "pitot_pa_per_s": 5000},
    "instrument": {
        "min_static_pa": 10_000,
        "max_static_pa": 110_000,
        "min_difference_pa": -100,
        "max_difference_pa": 5000,
        "static_pa_per_s": 20_000,
        "difference_pa_per_s": 20_000,
    },
}


class Client:
    def __init__(self):
        self.socket = socket.create_connection(("127.0.0.1", PORT), timeout=30)
        self.lines = self.socket.makefile()

    def send(self, line):
        self.socket.sendall(f"{line}\n".encode())

    def expect(self, start):
        answer = self.lines.readline()
        assert answer.startswith(start), f"expected {start!r}, but got {answer!r}"
        return answer

    def ask(self, line, start="ok"):
        self.send(line)
        return self.expect(start)

    def close(self):
        self.lines.close()
        self.socket.close()


def write_files():
    with open("bench.json", "w") as file:
        json.dump(BENCH, file)
    with open("table.csv", "w") as file:
        file.write("quantity,value,pascals\nairspeed,0,0\nairspeed,200,4000\n")
        file.writelines(f"altitude,{n / 10},{(1_000_000 - n * 2) / 10}\n" for n in range(400_000))


@contextlib.contextmanager
def new_server():
    """Runs the server for one stage, and expects a clean shutdown afterward."""
    arguments = ["--listen", f"127.0.0.1:{PORT}", "--bench", "bench.json", "--table", "table.csv"]
    with subprocess.Popen(
        [os.environ["PROGRAM"], *arguments],
        stdout=subprocess.PIPE,
        text=True,
        preexec_fn=lambda: resource.setrlimit(resource.RLIMIT_NOFILE, (MAX_FILES, MAX_FILES)),
    ) as server:
        try:
            assert server.stdout.readline().startswith("listening on")
            yield server
            server.terminate()
            assert server.wait(10) == 0
        finally:
            server.kill()


def run_session():
    pilot = Client()
    waiters = [Client() for _ in range(200)]
    began = time.monotonic()
    pilot.ask("goto 5000 100")
    for waiter in waiters:
        waiter.send("wait 20")
        waiter.socket.shutdown(socket.SHUT_WR)
    for waiter in waiters:
        waiter.expect("ok state=stable altitude=5000.0ft airspeed=100.0kt static=90000.000Pa")

    # The pitot pump needs 1.6 s, less the part of a tick that had passed, and settling takes 2 s.
    assert time.monotonic() - began >= 3.5

    pilot.ask("vent", "error not-near-ground")
    pilot.ask("leak pitot 6")
    pilot.ask("check 1")
    pilot.ask("wait 20")
    pilot.ask("report", "ok seconds=1 altitude=0.0ft/min airspeed=24.0kt/min")

    pilot.ask("ground")
    for _ in range(20):
        pilot.send("\n".join(["read"] * 500))
        for _ in range(500):
            difference = pilot.expect("ok").split("difference=")[1].removesuffix("Pa\n")
            assert 0 <= float(difference) <= 2000
    pilot.ask("wait 20")
    pilot.ask("vent")
    pilot.ask("read", "ok state=vented altitude=0.0ft airspeed=0.0kt")


def run_undisturbed_script():
    # A script that has closed its sending side runs to its end, if it's left alone.
    script = Client()
    script.send("altitude 100\nwait 0\nwait 60\nground\nwait 60\nvent")
    script.socket.shutdown(socket.SHUT_WR)
    stable = "ok state=stable altitude="
    for start in ["ok\n", "error timeout", f"{stable}100.0ft", "ok\n", f"{stable}0.0ft", "ok\n"]:
        script.expect(start)


def run_unfinished_lines():
    # Without its newline, only `ground` runs.
    for last_line, answer in [("altitude 30", "error unfinished-line "), ("ground", "ok\n")]:
        script = Client()
        script.socket.sendall(f"altitude 100\nwait 0\n{last_line}".encode())
        script.socket.shutdown(socket.SHUT_WR)
        for start in ["ok\n", "error timeout", answer]:
            script.expect(start)
        assert script.lines.read() == ""
    Client().ask("target", "ok altitude=0.0ft")


def run_interruptions():
    # This leak stalls the ramp. Of the scripts that wait, a third stay, a third close their sending
    # side and a third are killed. One more has queued far more than the sockets hold.
    pilot = Client()
    pilot.ask("leak static 60000")
    *scripts, flooder = [Client() for _ in range(151)]
    for script in [*scripts, flooder]:
        script.ask("altitude 30000\nwait 600\naltitude 20000")
    for script in scripts[50:100]:
        script.socket.shutdown(socket.SHUT_WR)
    for script in scripts[100:]:
        script.close()
    flood = threading.Thread(target=flooder.send, args=["altitude 20000\n" * 2_000_000])
    flood.start()
    time.sleep(0.5)

    pilot.ask("ground")
    flood.join()
    for script in [*scripts[:100], flooder]:
        script.expect("error interrupted ")
        assert script.lines.readline() == ""
        script.close()
    pilot.ask("wait 20", "ok state=stable altitude=0.0ft airspeed=0.0kt")
    pilot.ask("leak static 0")
    pilot.ask("vent")


def run_rates():
    # At the highest rate, each tick crosses 1667 rows. Its 333.333 Pa is rounded up to a count.
    pilot = Client()
    pilot.ask("leak pitot 6")  # The pump makes this up, so it doesn't show in a trend.
    pilot.ask("rate altitude 100000")
    pilot.ask("altitude 39000")
    time.sleep(1.2)
    pilot.ask("trend", "ok altitude=100000.2ft/min airspeed=0.0kt/min static=-200000.400Pa/min")

    pilot.ask("rate altitude 1")
    time.sleep(1.2)
    pilot.ask("trend", "ok altitude=1.2ft/min airspeed=0.0kt/min static=-2.400Pa/min")
    pilot.ask("ground")
    pilot.ask("wait 20", "ok state=stable altitude=0.0ft airspeed=0.0kt")
    pilot.ask("rate altitude max")


def run_limits():
    # These are the table's last rows.
    pilot = Client()
    Client().ask("limit altitude 39999.901", "error off-table")
    pilot.ask("limit altitude 39999.9")
    pilot.ask("limit airspeed 200")
    pilot.ask("limit", "ok altitude=39999.9ft airspeed=200.0kt\n")

    pilot.ask("limit altitude 100")
    pilot.ask("altitude 100.001", "error static-limit")
    pilot.ask("limit altitude max")
    pilot.ask("limit airspeed max")

    # This script has queued far more than the sockets hold.
    script = Client()
    script.ask("limit airspeed 160kt\n" + "airspeed 200\n" * 2_000_000, "error usage ")
    assert script.lines.readline() == ""
    pilot.ask("target", "ok altitude=0.0ft airspeed=0.0kt")


def run_slow_readers():
    # No wait lasts long while the target keeps changing.
    pilot = Client()
    is_done = threading.Event()

    def keep_interrupting():
        while not is_done.wait(0.2):
            pilot.ask("altitude 100")
            pilot.ask("altitude 200")

    pilot.ask("altitude 200")
    interrupter = threading.Thread(target=keep_interrupting, daemon=True)
    interrupter.start()

    # For some of these counts, the last replies are written but don't fit in the client's socket.
    # Each client sends more once the server has finished with it, and only then reads on.
    endings = [("limit airspeed 160kt", "error usage "), ("wait 600", "error interrupted ")]
    scripts = [(Client(), count, *ending) for count in range(250, 5000, 250) for ending in endings]
    for script, count, line, _ in scripts:
        script.send("read\n" * count + line)
    time.sleep(4)
    for script, *_ in scripts:
        script.send("airspeed 200")

    for script, count, _, error in scripts:
        for _ in range(count):
            script.expect("ok state=")
        script.expect(error)
        assert script.lines.readline() == ""
        script.close()

    is_done.set()
    interrupter.join()
    pilot.ask("target", "ok altitude=200.0ft airspeed=0.0kt")
    pilot.ask("ground")
    pilot.ask("wait 20", "ok state=stable altitude=0.0ft airspeed=0.0kt")


def run_stall(server):
    pilot = Client()

    def static():
        return float(pilot.ask("read").split("static=")[1].split("Pa")[0])

    def stall(seconds, line):
        server.send_signal(signal.SIGSTOP)
        time.sleep(seconds)
        sent = time.monotonic()
        pilot.send(line)
        server.send_signal(signal.SIGCONT)
        pilot.expect("ok")
        return sent

    # The pitot pump sets the pace, at 5000 Pa/s. The ramp gets none of the ticks from the first
    # stall, and all from the second. Each bound is one tick wide, however slow the machine is.
    pilot.ask("read", "ok state=vented")  # The connection is accepted before the first stall.
    earliest_start = stall(1, "altitude 39000")
    latest_start = time.monotonic()
    earliest_reading = stall(1, "target")
    seconds = (100_000 - static()) / 5000
    assert min(earliest_reading - latest_start - 0.1, 15.6) <= seconds
    assert seconds <= time.monotonic() - earliest_start + 0.1

    pilot.ask("ground")
    pilot.ask("wait 30")


def run_full():
    # This leak stalls the ramp, so no wait ends. A script gives up on each one, and tries again.
    pilot = Client()
    pilot.ask("leak static 60000")
    pilot.ask("altitude 30000")
    for _ in range(MAX_FILES):
        script = Client()
        answer = script.ask("read\nwait 86400", start="")
        script.close()
        if not answer.startswith("ok"):
            break
    assert answer == "error server-full\n"

    Client().ask("ground")
    pilot.ask("wait 20", "ok state=stable altitude=0.0ft airspeed=0.0kt")
    Client().ask("read")  # The interrupted waits have given up their places.


write_files()
for stage in [
    run_session,
    run_undisturbed_script,
    run_unfinished_lines,
    run_interruptions,
    run_rates,
    run_limits,
    run_slow_readers,
    run_full,
]:
    with new_server():
        stage()
with new_server() as server:
    run_stall(server)
