#!/usr/bin/env python3
"""Runs every command on the largest river that the limits allow, while desks watch.

It has 200 valleys, 200 reservoirs, courses of 50 reaches and 240 hours, and forecasts of 384 hours.
The argument is how many valleys get all 100 adjustments. That's 2 by default, to keep this short.
"""
import contextlib
import json
import os
import socket
import subprocess
import sys
import threading
import time
from decimal import Decimal

START, LAST = "2026-05-01T00", "2026-05-16T23"
HOURS = 384
WATCHERS = 20
VALLEYS = [f"valley-{number:025}" for number in range(200)]


def river():
    def site(name, kind, to, weights):
        return {"name": name, "kind": kind, "to": to, "reach": {"weights": [10_000] * weights}}

    sites = [{"name": "dam-47", "kind": "reservoir"}]
    sites += [site(f"dam-{n}", "reservoir", f"dam-{n + 1}", 6) for n in range(47)]
    sites += [site(f"pond-{n}", "reservoir", "dam-0", 3) for n in range(152)]
    for n, name in enumerate(VALLEYS):
        sites.append(site(name, "valley", f"pond-{n % 152}", 4) | {"forecasters": ["ann"]})
    return {"feeds": ["model"], "sites": sites}


def token_of(user):
    return f"{user}-0123456789abcdef"


def steady(flow):
    return ",".join([flow] * HOURS)


def forecast_of(flow):
    return f"FORECAST {START} " + " ".join(f"{name}={steady(flow)}" for name in VALLEYS)


class Client:
    def __init__(self, user):
        self.socket = socket.create_connection(("127.0.0.1", int(os.environ["PORT"])), timeout=300)
        self.lines = self.socket.makefile()
        self.inflows = {}
        self.ask(f"LOGIN {token_of(user)}")

    def ask(self, request):
        self.socket.sendall(f"{request}\n".encode())
        reply = []
        for line in self.lines:
            assert not line.startswith("ERR"), (request[:60], line)
            if line.startswith("OK"):
                return reply
            reply.append(line.split())
        raise AssertionError(f"the server hung up on {request[:60]}")

    def timed(self, request):
        began = time.monotonic()
        reply = self.ask(request)
        print(f"{request.split()[0]}: {time.monotonic() - began:.3f} s")
        return reply

    def seconds_for(self, request):
        began = time.monotonic()
        self.ask(request)
        return time.monotonic() - began

    def ask_and_leave(self, request):
        with self.socket, self.lines:
            self.socket.sendall(f"{request}\n".encode())

    def mirror_until_a_withdrawal(self):
        self.ask("WATCH")
        is_last_update = False
        for line in self.lines:
            words = line.split()
            if words[0] == "INFLOW":
                day, hour = words[2].removeprefix("2026-05-").split("T")
                first, flows = (int(day) - 1) * 24 + int(hour), words[3].split(",")
                self.inflows.setdefault(words[1], [None] * HOURS)[first:first + len(flows)] = flows
            is_last_update |= words[0] == "GONE"
            if words[0] == "END" and is_last_update:
                return


def run(adjusted_valleys):
    feed, ann = Client("model"), Client("ann")
    desks = [Client("ann") for _ in range(WATCHERS)]
    threads = [threading.Thread(target=desk.mirror_until_a_withdrawal, daemon=True) for desk in desks]

    forecast = forecast_of("999999.999")
    feed.timed(forecast)
    for name in adjusted_valleys:
        for number in range(98):
            ann.ask(f"SHIFT {name} late-{number} {START} 2026-05-16T22 1")
        ann.ask(f"REDRAW {name} drawn {START} {steady('888888.888')}")
        ann.ask(f"SCALE {name} drier {START} {LAST} 0.999")

    for thread in threads:
        thread.start()
    feed.timed(forecast)
    ann.timed("INFLOWS")

    # Each of these changes 49 reservoirs, and BALANCE waits until it has been routed.
    began = time.monotonic()
    for flow in range(20):
        feed.ask(f"MEASURE {VALLEYS[-1]} {START} {steady(str(flow))}")
        feed.ask("BALANCE")
    print(f"a change, routed and mirrored: {(time.monotonic() - began) / 20:.3f} s")

    assert len(ann.timed("ADJUSTMENTS")) == 100 * len(adjusted_valleys)
    assert len(ann.timed(f"EFFECT {VALLEYS[0]} drier")) == 49
    assert ann.timed(f"FLOWS {VALLEYS[0]}")[0][3] == steady("887999.999")
    ann.timed(f"RESCALE {VALLEYS[0]} drier 0.5")
    assert ann.ask(f"FLOWS {VALLEYS[0]}")[0][3] == steady("444444.444")
    ann.timed(f"WITHDRAW {VALLEYS[0]} drier")

    at_start, entered, left, at_end = (Decimal(w.split("=")[1]) for w in ann.timed("BALANCE")[0][1:])
    assert at_start + entered == left + at_end and at_end > 0

    inflows = {name: flows.split(",") for _, name, _, flows in ann.ask("INFLOWS")}
    meanwhile = threading.Timer(0.1, feed.timed, [f"FLOWS {VALLEYS[0]}"])
    meanwhile.start()
    *parts, total = (Decimal(words[-1]) for words in ann.timed("CONTRIBUTIONS dam-47"))
    meanwhile.join()
    assert sum(parts) == total == left == 3600 * sum(map(Decimal, inflows["dam-47"]))

    for desk, thread in zip(desks, threads):
        thread.join(60)
        assert desk.inflows == inflows

    crowd_out(ann)
    outdate(feed, ann, adjusted_valleys)
    contradict(feed, ann, forecast, adjusted_valleys)
    join_all(feed, ann, forecast)


def outdate(feed, ann, adjusted_valleys):
    feed.timed(forecast_of("500000"))
    notices = ann.timed("ADJUSTMENTS")
    assert len(notices) == 100 * len(adjusted_valleys) - 1  # One was withdrawn.
    for words in notices:
        is_all_measured = words[1] == VALLEYS[-1]
        assert words[5] == ("overtaken" if is_all_measured else "outdated")


def contradict(feed, ann, forecast, adjusted_valleys):
    """Measures all but the last hour, so that every adjustment is compared with the most readings."""
    feed.ask(f"RETRACT {VALLEYS[-1]} {LAST} {LAST}")  # `run` measured all of its hours.
    for name in adjusted_valleys:
        feed.ask(f"MEASURE {name} {START} {','.join(['999999.999'] * (HOURS - 1))}")
    feed.timed(forecast)
    statuses = [words[5] for words in ann.timed("ADJUSTMENTS")]
    assert statuses == ["contradicted"] * (100 * len(adjusted_valleys) - 1)  # One was withdrawn.


def join_all(feed, ann, forecast):
    """Gives every valley the longest fade and a reading every 72 hours, so all the rest are joined."""
    for name in VALLEYS:
        ann.ask(f"JOIN {name} 72")
        feed.ask(f"MEASURE {name} {START} {steady('0')}")
        feed.ask(f"RETRACT {name} {START} {LAST}")
        for day in range(1, 17, 3):
            feed.ask(f"MEASURE {name} 2026-05-{day:02}T00 279999.999")
    feed.timed(forecast)
    assert sum(words[0] == "JOIN" for words in ann.timed("ADJUSTMENTS")) == len(VALLEYS)
    flows = ann.timed(f"FLOWS {VALLEYS[-1]}")[0][3].split(",")
    assert all((Decimal(flow) < Decimal(flows[hour + 1])) == (hour % 72 < 71)
               for hour, flow in enumerate(flows[:-1]))
    routed = ann.timed(f"FLOWS {VALLEYS[0]} 2026-04-21T00 {LAST}")[0][3]
    assert routed == "0," * 240 + ann.ask(f"FLOWS {VALLEYS[0]}")[0][3]

    ann.ask(f"SCALE {VALLEYS[0]} drier {START} {LAST} 0.5")
    ann.timed(f"RESCALE {VALLEYS[0]} drier 0.999")

    left = Decimal(ann.timed("BALANCE")[0][3].removeprefix("left="))
    *parts, total = (Decimal(words[-1]) for words in ann.timed("CONTRIBUTIONS dam-47"))
    assert sum(parts) == total == left and all(joined < 0 for joined in parts[-len(VALLEYS):])


def crowd_out(ann):
    """Has one account ask on many connections at once, which mustn't hold up another for long."""
    questions = ["BALANCE", "ADJUSTMENTS", "INFLOWS", f"FLOWS {VALLEYS[0]}",
                 f"EFFECT {VALLEYS[0]} drawn", "CONTRIBUTIONS dam-47"]
    edits = [f"SCALE {VALLEYS[0]} drier {START} {LAST} 0.5", f"WITHDRAW {VALLEYS[0]} drier"]
    alone = sum(map(ann.seconds_for, edits + questions))
    for question in questions:
        for client in [Client("eve") for _ in range(200)]:
            client.ask_and_leave(question)
        time.sleep(0.1)
        crowded = sum(map(ann.seconds_for, edits + questions))
        print(f"beside 200 of {question.split()[0]}: {crowded:.3f} s, against {alone:.3f} s alone")
        assert crowded < 20 * alone


@contextlib.contextmanager
def running_server():
    with open("river.json", "w") as file:
        json.dump(river(), file)
    tokens = ",".join(f"{user}:{token_of(user)}" for user in ["model", "ann", "eve"])
    address = f"127.0.0.1:{os.environ['PORT']}"
    command = [os.environ["PROGRAM"], "--listen", address, "--river", "river.json"]
    with subprocess.Popen(command, env=os.environ | {"TOKENS": tokens}, stdout=subprocess.PIPE) as server:
        try:
            assert server.stdout.readline().startswith(b"listening")
            yield
        finally:
            server.terminate()
    assert server.returncode == 0


if __name__ == "__main__":
    with running_server():
        run(VALLEYS[:int(sys.argv[1]) if sys.argv[1:] else 2])
