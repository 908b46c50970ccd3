#!/usr/bin/env python3
"""Runs two copies of the built program on one database, for a town of 5,000 homes.

Twenty drivers then work through their lists at once, through both copies, while the dispatcher
keeps dispatching. Afterwards the books have to match what the drivers were told was recorded.
Then the trucks are given schedules, and the shortfall has to agree with their lists.
"""
import http.client
import json
import os
import random
import subprocess
import time
import uuid
from concurrent.futures import ThreadPoolExecutor
from datetime import datetime, timedelta, timezone

HOMES = 5_000
TRUCK_CAPACITY = 9_000
DAYS = ["mon", "tue", "wed", "thu", "fri", "sat", "sun"]
TOKEN = "a token for this script only"
PORTS = [int(os.environ["PORT"]), int(os.environ["PORT"]) + 1]


def call(method, path, body=None):
    headers = {
        "authorization": f"Bearer {TOKEN}",
        "content-type": "application/json",
        "idempotency-key": str(uuid.uuid4()),
    }
    connection = http.client.HTTPConnection("127.0.0.1", random.choice(PORTS), timeout=60)
    connection.request(method, path, None if body is None else json.dumps(body), headers)
    reply = connection.getresponse()
    text = reply.read()
    connection.close()
    assert reply.status < 300, (method, path, reply.status, text)
    return json.loads(text) if text else None


def timed(method, path, body=None):
    began = time.monotonic()
    reply = call(method, path, body)
    print(f"{method} {path}: {time.monotonic() - began:.2f} s")
    return reply


def wait_until_up(port):
    for _ in range(600):
        try:
            connection = http.client.HTTPConnection("127.0.0.1", port, timeout=5)
            connection.request("GET", "/healthz")
            if connection.getresponse().status == 200:
                return
        except OSError:
            pass
        time.sleep(0.1)
    raise SystemExit("the server didn't start")


def add_home(number):
    call("POST", "/homes", {
        "address": f"House {number} ".ljust(200, "x"),
        "residents": 1 + number % 9,
        "water": {"capacity": 1_500, "liters": number % 16 * 100},
        "sewage": {"capacity": 1_800, "liters": number % 19 * 100},
    })


def check_lists(reply):
    seen = {"water": [], "sewage": []}
    for entry in reply["lists"]:
        kind, aboard = entry["truck"]["kind"], entry["truck"]["cargo"]["aboard"]
        for step in entry["steps"]:
            takes_on = step["place"] == ("plant" if kind == "water" else "home")
            aboard += step["liters"] if takes_on else -step["liters"]
            assert 0 <= aboard == step["aboard"] <= TRUCK_CAPACITY, step

        homes = [step["home"] for step in entry["steps"] if step["place"] == "home"]
        is_routine = [home["urgency"] == "routine" for home in homes]
        assert is_routine == sorted(is_routine)
        assert is_routine == ["waiting_since" not in home for home in homes]
        for urgency in ["stopped_by_this_tank", "stopped_by_other_tank"]:
            waits = [home["waiting_since"] for home in homes if home["urgency"] == urgency]
            assert waits == sorted(waits)
        seen[kind] += [home["id"] for home in homes]

    for ids in seen.values():
        assert len(ids) == len(set(ids)), "a home is on two lists"
    return seen


def drive(truck):
    path = f"/trucks/{truck['id']}"
    totals = {"loaded": 0, "delivered": 0, "drained": 0}
    for step in call("GET", f"{path}/list")["steps"][:30]:
        body = {"liters": step["liters"]}
        if step["place"] == "plant":
            route, total = "loads", "loaded"
        elif step["place"] == "lagoon":
            route, total = "drains", "drained"
        elif truck["kind"] == "water":
            route, total = "deliveries", "delivered"
            body |= {"home_id": step["home"]["id"], "filled": True, "taps_stopped": True}
        else:
            route, total = "pump-outs", "loaded"
            body |= {"home_id": step["home"]["id"], "emptied": True, "taps_stopped": True}
        call("POST", f"{path}/{route}", body)
        totals[total] += step["liters"]

    assert call("GET", path)["cargo"] == totals | {"capacity": TRUCK_CAPACITY, "aboard": step["aboard"]}
    assert len(call("GET", f"{path}/log")["items"]) == 30


def read_time(text):
    return datetime.strptime(text, "%Y-%m-%dT%H:%M:%S%z")


def check_times(kind, steps, schedule, blizzard):
    if kind == "sewage" and schedule["minutes_per_home"] + schedule["minutes_per_trip"] > schedule["hours"] * 60:
        first_home = [step["place"] for step in steps].index("home")
        assert not any("starts_at" in step for step in steps[first_home:])
        steps = steps[:first_home]

    closes, opens = read_time(blizzard["starts_at"]), read_time(blizzard["ends_at"])
    clock = datetime.strptime(schedule["start"], "%H:%M%z")
    free_at = datetime.fromtimestamp(0, timezone.utc)
    has_sewage, last_stretch = False, None
    for step in steps:
        start = read_time(step["starts_at"]).astimezone(clock.tzinfo)
        minutes = schedule["minutes_per_home" if step["place"] == "home" else "minutes_per_trip"]
        assert start >= free_at, step
        free_at = start + timedelta(minutes=minutes)
        assert free_at <= closes or start >= opens, step

        shift = start.replace(hour=clock.hour, minute=clock.minute, second=0)
        shift -= timedelta(days=shift > start)
        assert DAYS[shift.weekday()] in schedule["days"], step
        assert free_at <= shift + timedelta(hours=schedule["hours"]), step

        # Sewage is never carried into another shift, or past the roads' closing.
        stretch = (shift, start >= opens)
        assert not has_sewage or stretch == last_stretch, step
        has_sewage, last_stretch = kind == "sewage" and step["aboard"] > 0, stretch

    assert not has_sewage


def work_to_schedule(trucks, schedule):
    # Several requests race to set each truck's schedule.
    with ThreadPoolExecutor(4) as pool:
        paths = [f"/trucks/{truck['id']}/schedule" for truck in trucks for _ in range(4)]
        assert all(reply == schedule for reply in pool.map(lambda path: call("PUT", path, schedule), paths))

    blizzard = call("PUT", "/blizzard", {"hours": 8_760, "starts_in_hours": 48})
    timed("POST", "/dispatch")
    reply = timed("GET", "/lists")
    check_lists(reply)
    for entry in reply["lists"]:
        check_times(entry["truck"]["kind"], entry["steps"], schedule, blizzard)

    # No tank lasts until the roads open. Earlier visits may have moved with the clock since /lists.
    late = {
        (step["home"]["id"], entry["truck"]["kind"], entry["truck"]["id"])
        for entry in reply["lists"] for step in entry["steps"]
        if step["place"] == "home" and ("starts_at" not in step or step["starts_at"] >= blizzard["ends_at"])
    }
    items = timed("GET", "/shortfall")["items"]
    assert len(late) > HOMES and late <= {(item["home"]["id"], item["tank"], item["truck_id"]) for item in items}
    assert all(item["visit_at"] is None or item["visit_at"] >= item["runs_out_at"] for item in items)
    order = [(item["runs_out_at"], item["home"]["id"], item["tank"] == "sewage") for item in items]
    assert order == sorted(set(order))


def try_the_limits():
    water, sewage = [
        call("POST", "/trucks", {"name": f"Huge {kind}", "kind": kind, "capacity": 1_000_000})["id"]
        for kind in ["water", "sewage"]
    ]
    assert call("POST", f"/trucks/{sewage}/loads", {"liters": 1_000_000})["cargo"]["aboard"] == 1_000_000

    for residents, daily_use in [(1, 1), (1_000, 10_000)]:
        home = call("POST", "/homes", {
            "address": f"Extreme {residents}",
            "residents": residents,
            "daily_liters_per_person": daily_use,
            "water": {"capacity": 1_000_000, "liters": 1_000_000},
            "sewage": {"capacity": 1_000_000, "liters": 0},
        })
        assert home["seconds_left"] == 1_000_000 * 86_400 // (residents * daily_use)
        dry = call("POST", f"/homes/{home['id']}/readings", {"tank": "water", "liters": 0})
        assert dry["is_without_service"]

        call("POST", f"/homes/{home['id']}/readings", {"tank": "water", "liters": 500_000})
        call("POST", f"/trucks/{water}/loads", {"liters": 999_996})
        visit = {"home_id": home["id"], "liters": 999_996, "filled": False, "taps_stopped": True}
        assert call("POST", f"/trucks/{water}/deliveries", visit)["home"]["water"]["liters"] == 999_998


def run():
    with ThreadPoolExecutor(4) as pool:
        list(pool.map(add_home, range(HOMES)))
    trucks = [
        call("POST", "/trucks", {"name": f"{kind} {n}", "kind": kind, "capacity": TRUCK_CAPACITY})
        for kind in ["water", "sewage"] for n in range(10)
    ]

    # No home lasts a year, so every reply is as large as it can be.
    assert len(timed("GET", "/outlook?hours=8760")["items"]) == HOMES
    call("PUT", "/blizzard", {"hours": 8_760})
    timed("POST", "/dispatch")
    timed("GET", f"/trucks/{trucks[0]['id']}/list")
    seen = check_lists(timed("GET", "/lists"))
    assert min(len(ids) for ids in seen.values()) > HOMES * 0.8

    with ThreadPoolExecutor(len(trucks)) as pool:
        shifts = [pool.submit(drive, truck) for truck in trucks]
        for _ in range(3):
            timed("POST", "/dispatch")
        for shift in shifts:
            shift.result()

    check_lists(call("GET", "/lists"))
    work_to_schedule(trucks, {
        "days": DAYS[:6], "start": "22:00-05:00", "hours": 10, "minutes_per_home": 12, "minutes_per_trip": 36,
    })

    # The slowest that there can be: one truck of each kind, which visits one home a week. With the
    # longer steps, the sewage truck has no time for any.
    for truck in trucks[1:-1]:
        call("PUT", f"/trucks/{truck['id']}/duty", {"is_on_duty": False})
    for minutes in [720, 1_440]:
        work_to_schedule([trucks[0], trucks[-1]], {
            "days": ["sun"], "start": "00:00+23:59", "hours": 24,
            "minutes_per_home": minutes, "minutes_per_trip": minutes,
        })
    try_the_limits()


servers = [
    subprocess.Popen(
        [os.environ["PROGRAM"]],
        env=os.environ | {"PORT": str(port), "ADMIN_TOKEN": TOKEN},
        stdout=subprocess.DEVNULL,
        stderr=open(f"server-{port}.log", "w"),
    )
    for port in PORTS
]
try:
    for port in PORTS:
        wait_until_up(port)
    run()
finally:
    for server in servers:
        server.terminate()
        server.wait()
