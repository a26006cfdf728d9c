#!/usr/bin/env python3
"""Checks the built server on real sockets: bad settings, a kill, recalls, a full disk and a very
large site.

The test runner starts this in an empty folder, and sets PROGRAM and PORT.
"""
import json
import os
import resource
import socket
import subprocess
import sys
import time
from collections import Counter
from concurrent.futures import ThreadPoolExecutor
from contextlib import ExitStack, contextmanager
from datetime import datetime, timedelta, timezone
from itertools import product
from pathlib import Path

PROJECT = Path(__file__).resolve().parent.parent
sys.dont_write_bytecode = True
sys.path.insert(0, str(PROJECT))
import device

PORT = int(os.environ["PORT"])
SITE_KEY = "0123456789abcdef0123456789abcdef"
STARTED = datetime.now(timezone.utc)


def example_site(no_work_periods=()):
    """The example's midday break is replaced, so that the real time of day doesn't matter."""
    site = json.loads((PROJECT / "site.json").read_text())
    site["no_work_hours"]["periods"] = list(no_work_periods)
    return site


@contextmanager
def started(site, data, key=SITE_KEY):
    Path("site.json").write_text(json.dumps(site))
    flags = ["--listen", f"127.0.0.1:{PORT}", "--site", "site.json", "--data", data]
    server = subprocess.Popen(
        [os.environ["PROGRAM"], *flags], env={**os.environ, "SITE_KEY": key}, stdout=subprocess.PIPE
    )
    try:
        server.stdout.readline()  # This is "ready", or nothing if it has exited.
        yield server
    finally:
        server.kill()
        server.wait()


def send(name, fields):
    return device.send(("127.0.0.1", PORT), device.sign(SITE_KEY, name), name, fields)


def spell(seconds_ago, task, location=None, now=STARTED):
    began = now - timedelta(seconds=seconds_ago)
    return {"from": began.isoformat(timespec="seconds"), "task": task, "location": location}


def ask(crew, location, activity, **fields):
    report = {"location": location, "task": "rebar", "workers": 8, "days_in_heat": 30}
    return send(f"crew {crew}", {**report, "activity": activity, **fields})


def check_bad_settings():
    with started(example_site(), "unused", key="short") as server:
        assert server.wait(20) == 2
    site = example_site()
    site["tables"]["rows"].reverse()
    with started(site, "unused") as server:
        assert server.wait(20) == 2


def check_kill():
    with started(example_site(), "small"):
        # No sensor has reported, so twenty of the fallback's thirty minutes are used.
        now = datetime.now(timezone.utc)
        sent_at = now.isoformat(timespec="seconds")
        activity = [spell(7200, "rest"), spell(1500, "rebar", "deck", now), spell(300, "rest", now=now)]
        assert ask("steel-1", "deck", activity, sent_at=sent_at)["work_minutes"] == 10

    with started(example_site(), "small") as server:
        assert send("sensor basement", {"wbgt": 24})["status"] == "recorded"
        advice = ask("steel-1", "basement", [spell(7200, "rest")], sent_at=sent_at)
        assert (advice["work_minutes"], advice["exposure_percent"]) == (20, 67), advice
        server.terminate()
        assert server.wait(20) == 0


def check_damaged_probe():
    """A number of 4,000 digits allows no work, with a limit or with none, even after a kill."""
    for limit, shown in [(45.0, 45.0), (None, 922337203685477580.7)]:
        site = example_site()
        site["tables"]["fallback"]["hottest_credible_wbgt"] = limit
        with started(site, f"probe-{limit}"):
            assert send("sensor basement", {"wbgt": 10**4000})["as_fault"]

        with started(site, f"probe-{limit}"):
            advice = ask("steel-1", "basement", [spell(7200, "rest")])
            assert (advice["work_minutes"], advice["wbgt"]) == (0, shown), advice
            assert advice["failed_sensors"] == ["basement"], advice


def check_large_site():
    """A thousand crews need the longest break that there can be, and there's room for 800."""
    site = example_site([{"from": "00:00", "until": "12:00"}, {"from": "12:00", "until": "00:00"}])
    site["crews"] = [f"crew-{i}" for i in range(1000)]
    site["sensors"] = [f"sensor-{i:025}" for i in range(1000)]
    site["shelter_capacity"] = {f"shelter-{i}": 128 for i in range(50)}
    site["locations"] = {
        f"floor-{floor}": {
            "sensors": site["sensors"][floor * 4 : floor * 4 + 24],
            "metres_to_shelter": {f"shelter-{i}": abs(floor - 4 * i) for i in range(50)},
        }
        for floor in range(200)
    }
    longest = [spell(14400 - 18 * i, "rebar", f"floor-{i % 200}") for i in range(790)]
    assert len(json.dumps(longest)) > 60_000

    with started(site, "large"), ThreadPoolExecutor(16) as pool:
        reply = ask("crew-0", "floor-0", longest)
        assert len(reply["failed_sensors"]) == 24 and len(json.dumps(reply)) < 1200, reply

        began = time.monotonic()
        receipts = pool.map(lambda name: send(f"sensor {name}", {"wbgt": 29}), site["sensors"])
        assert all(receipt["status"] == "recorded" for receipt in receipts)
        activity = [spell(7200, "rebar", "floor-1")]
        replies = list(pool.map(lambda i: ask(f"crew-{i}", f"floor-{i % 200}", activity), range(1000)))
        print(f"1,000 readings and 1,000 reports took {time.monotonic() - began:.1f} s")

    assert all((reply["work_minutes"], reply["rest_minutes"]) == (0, 1440) for reply in replies)
    crews_in = Counter(reply["shelter"]["name"] for reply in replies if "shelter" in reply)
    assert crews_in == {name: 16 for name in site["shelter_capacity"]}, crews_in


RESTED = {"task": "rebar", "workers": 8, "days_in_heat": 30, "activity": [spell(7200, "rest")]}
RECALL = {"status": "recall", "wbgt": 33.0, "failed_sensors": []}


@contextmanager
def waiting_handheld(port=PORT, check_in_seconds=0.2):
    """Runs `device.py --wait` as steel-1 in the basement, with this long between its check-ins."""
    setting, script = "CHECK_IN_SECONDS = 30", (PROJECT / "device.py").read_text()
    assert setting in script
    script = script.replace(setting, f"CHECK_IN_SECONDS = {check_in_seconds}")
    report = json.dumps({**RESTED, "location": "basement"})
    handheld = subprocess.Popen(
        [sys.executable, "-c", script, "--wait", f"127.0.0.1:{port}", "crew", "steel-1", report],
        env={**os.environ, "DEVICE_KEY": device.sign(SITE_KEY, "crew steel-1")},
        stdout=subprocess.PIPE,
        bufsize=0,
    )
    try:
        yield handheld
    finally:
        handheld.kill()
        handheld.wait()


def check_waiting_device():
    """The sample device gets a recall before its first check-in, as README.md shows."""
    with started(example_site(), "waiting"), waiting_handheld(check_in_seconds=30) as handheld:
        assert json.loads(handheld.stdout.readline())["work_minutes"] == 30
        send("sensor basement", {"wbgt": 33})
        assert handheld.wait(20) == 0 and json.loads(handheld.stdout.read()) == RECALL


def leave_room(server, data, room):
    """Lets the server's journal grow by only this many bytes, or by any number if it's None."""
    _, most = resource.prlimit(server.pid, resource.RLIMIT_FSIZE)
    used = max(len(it.read_bytes().rstrip(b"\0")) for it in Path(data).iterdir())
    resource.prlimit(server.pid, resource.RLIMIT_FSIZE, (most if room is None else used + room, most))


UNAVAILABLE = {"status": "refused", "error": "unavailable", "detail": "the server can't save"}


def check_full_disk():
    """The sample device waits while the server can save, and stops once it can't."""
    with started(example_site(), "full") as server:
        send("sensor basement", {"wbgt": 24})
        with waiting_handheld() as handheld:
            assert json.loads(handheld.stdout.readline())["work_minutes"] == 60
            time.sleep(1)
            assert handheld.poll() is None

            leave_room(server, "full", -1000)
            assert send("sensor basement", {"wbgt": 40}) == UNAVAILABLE
            assert handheld.wait(20) == 0 and json.loads(handheld.stdout.read()) == UNAVAILABLE


def check_what_stops_a_handheld():
    """A recall or any refusal of any check-in stops it, however late. Nothing else does."""
    errors = "malformed wrong_clock superseded bad_activity unknown_location unknown_task unavailable"
    refusals = [{"status": "refused", "error": it, "detail": ""} for it in errors.split()]
    key = device.sign(SITE_KEY, "crew steel-1")

    def play(stop, check_in):
        with socket.socket(type=socket.SOCK_DGRAM) as udp:
            udp.bind(("127.0.0.1", 0))
            udp.settimeout(20)
            with waiting_handheld(udp.getsockname()[1]) as handheld:

                def answer(request, fields, key=key):
                    (datagram, address), reply = request, json.dumps(fields)
                    signature = device.sign(key, f"{datagram[:64].decode()} {reply}")
                    udp.sendto(f"{signature} {reply}".encode(), address)

                report, check_ins = udp.recvfrom(65535), []
                answer(report, {"status": "advice", "work_minutes": 60})
                while len(check_ins) < 3:
                    if (request := udp.recvfrom(65535)) == report:
                        continue
                    check_ins.append(request)
                    answer(request, {"status": "no_recall"})
                    for refusal in refusals:
                        answer(report, {**refusal, "detail": "for a late copy of the report"})
                        answer(request, {**refusal, "detail": "forged"}, key="a stranger's")

                answer(check_ins[check_in], stop)
                assert handheld.wait(20) == 0
                assert [json.loads(it) for it in handheld.stdout.readlines()[1:]] == [stop]

    with ThreadPoolExecutor(4) as pool:
        list(pool.map(lambda case: play(*case), product([*refusals, RECALL], [0, -1])))


def check_ins_for(seconds):
    """Returns how steel-1's check-ins are answered. The store pauses after a write has failed."""
    outcomes, deadline = set(), time.monotonic() + seconds
    while time.monotonic() < deadline:
        reply = send("crew steel-1", {"check_in": True})
        outcomes.add(reply.get("error", reply["status"]))
        time.sleep(0.1)
    return outcomes


def check_nearly_full_disk():
    """However much room is left, a crew isn't told no_recall while its recall can't be saved."""
    for others, room in [(0, 0), (0, 200), (40, 2_000), (400, 20_000)]:
        site, data = example_site(), f"nearly-full-{room}"
        site["crews"] += [f"crew-{i}" for i in range(others)]
        with started(site, data) as server:
            send("sensor basement", {"wbgt": 24})
            for crew in site["crews"]:
                assert ask(crew, "basement", RESTED["activity"])["work_minutes"] == 60

            leave_room(server, data, room)
            assert send("sensor basement", {"wbgt": 40}) == UNAVAILABLE
            assert (outcomes := check_ins_for(2)) == {"unavailable"}, (room, outcomes)

            leave_room(server, data, None)
            deadline = time.monotonic() + 20
            while check_ins_for(0.3) != {"no_recall"}:
                assert time.monotonic() < deadline


def check_large_recall():
    """A thousand crews at one location are recalled by one reading, and the server keeps answering."""
    _, most_files = resource.getrlimit(resource.RLIMIT_NOFILE)
    resource.setrlimit(resource.RLIMIT_NOFILE, (min(most_files, 4096), most_files))
    site = example_site()
    site["crews"] = [f"crew-{i:027}" for i in range(1000)]
    site["officers"] = ["safety-1"]
    location = "l" * 32
    site["locations"][location] = site["locations"]["basement"]

    with started(site, "recalls"), ThreadPoolExecutor(16) as pool, ExitStack() as sockets:

        def start_work(crew, udp):
            key = device.sign(SITE_KEY, f"crew {crew}")
            report = {**RESTED, "location": location, "workers": 2**62}
            signature, advice = device.ask(udp, ("127.0.0.1", PORT), key, f"crew {crew}", report)
            assert advice["work_minutes"] == 60, advice
            return udp, key, [signature]

        send("sensor basement", {"wbgt": 27.5})
        udps = [sockets.enter_context(socket.socket(type=socket.SOCK_DGRAM)) for _ in site["crews"]]
        handhelds = list(pool.map(start_work, site["crews"], udps))

        began = time.monotonic()
        assert send("sensor basement", {"wbgt": 33})["status"] == "recorded"
        page = send("officer safety-1", {"skip": 992})
        assert page["total"] == 1000 and [it["crew"] for it in page["crews"]] == site["crews"][992:]
        assert len(json.dumps(page, separators=",:")) < 1200, page
        for handheld in handhelds:
            assert next(device.replies(*handheld, 4)) == RECALL
        took = time.monotonic() - began
        print(f"1,000 recalls took {took:.2f} s")
        assert took < 4  # So those weren't repeats.

        # Check-ins are answered without a pause, through the next round of repeats.
        slowest = 0
        while (asked := time.monotonic()) < began + 6:
            assert send(f"crew {site['crews'][0]}", {"check_in": True}) == RECALL
            slowest = max(slowest, time.monotonic() - asked)
        print(f"the slowest check-in took {slowest:.3f} s")
        assert slowest < 2  # A device would send it again after that.
        for handheld in handhelds[1:]:
            assert next(device.replies(*handheld, 3)) == RECALL


check_bad_settings()
check_kill()
check_damaged_probe()
check_large_site()
check_waiting_device()
check_what_stops_a_handheld()
check_full_disk()
check_nearly_full_disk()
check_large_recall()
