#!/usr/bin/env python3
"""Tries the built server with the largest inputs, with bursts of wishes, and in races.

It's one script because scripts run side by side, and the timed checks need the cores to themselves.
Each check stocks the cupboard that it needs, so any of them can run alone.
"""
import bisect
import json
import math
import os
import random
import secrets
import subprocess
import time
import urllib.error
import urllib.request
from concurrent.futures import ThreadPoolExecutor
from fractions import Fraction
from itertools import combinations_with_replacement

TOKEN = secrets.token_hex(16)
MOTOR_RPM = Fraction(10**30 - 1, 10**30 - 3)
DRIVER, DRIVEN = 997, 991  # These are prime, so nothing cancels.
FULLEST_STOCK = dict.fromkeys(range(1, 1001), 1_000_000)


# ## Requests


def send(method, path, body=None, token=TOKEN):
    request = urllib.request.Request(
        os.environ["URL"] + path,
        method=method,
        data=None if body is None else json.dumps(body).encode(),
        headers={"authorization": f"Bearer {token}", "content-type": "application/json"},
    )
    try:
        with urllib.request.urlopen(request, timeout=60) as reply:
            return reply.status, reply.read()
    except urllib.error.HTTPError as refusal:
        return refusal.code, refusal.read()


def call(method, path, body=None, token=TOKEN):
    status, reply = send(method, path, body, token)
    assert status in (200, 201), (method, path, status, reply)
    return json.loads(reply)


def wait_until_ready():
    for _ in range(600):
        try:
            if send("GET", "/healthz")[0] == 200:
                return
        except OSError:
            pass
        time.sleep(0.1)
    raise TimeoutError("the server didn't start")


def enter(design):
    return f"/designs/{call('POST', '/designs', design)['id']}"


def shown_counts():
    return {bin["teeth"]: bin["count"] for bin in call("GET", "/cupboard")["gears"]}


def restock(counts):
    seen = shown_counts()
    for teeth in seen.keys() | counts.keys():
        recount = {"count": counts.get(teeth, 0), "last_seen": seen.get(teeth, 0)}
        call("PUT", f"/cupboard/{teeth}", recount)


def wish(from_shaft, to_shaft, rpm, **more):
    target = str(rpm) if isinstance(rpm, Fraction) else rpm
    return {"from_shaft": from_shaft, "to_shaft": to_shaft, "target_rpm": target, **more}


# ## Designs with the most parts, and the longest names


def name(kind, number):
    return f"{kind}{number}".ljust(60, "\N{ROBOT FACE}")


def speed_of(shaft):
    return {
        "rpm": str(MOTOR_RPM * Fraction(DRIVER, DRIVEN) ** shaft),
        "direction": "counterclockwise" if shaft % 2 else "clockwise",
    }


def mesh(driver, driven):
    return {"kind": "mesh", "a": name("driver", driver), "b": name("driven", driven)}


def motor_on(shaft):
    return {"name": name("motor", shaft), "shaft": name("shaft", shaft), **speed_of(0)}


def long_train(stages):
    return {
        "name": name("design", stages),
        "shafts": [name("shaft", shaft) for shaft in range(200)],
        "wheels": [
            {"name": name(kind, stage), "shaft": name("shaft", shaft), "teeth": teeth}
            for stage in range(stages)
            for kind, shaft, teeth in [("driver", stage, DRIVER), ("driven", stage + 1, DRIVEN)]
        ],
        "links": [mesh(stage, stage) for stage in range(stages)],
        "motors": [motor_on(0)],
    }


def room_for_one_gearbox():
    design = long_train(196)
    design["shafts"] = design["shafts"][:198]
    design["links"] += [mesh(195, 195)] * 201
    return enter(design)


def ask_for_pair(path, from_number, to_number, rpm):
    """Returns the suggestion for two shafts of a long train."""
    shafts = name("shaft", from_number), name("shaft", to_number)
    return call("POST", f"{path}/suggestions", wish(*shafts, rpm))


def ask_for_gearbox(path, rpm, **more):
    """Returns the suggestion or the refusal for a design from room_for_one_gearbox, in time."""
    body = wish(name("shaft", 196), name("shaft", 197), rpm, max_stages=3, **more)
    started = time.monotonic()
    status, reply = send("POST", f"{path}/suggestions", body)
    seconds = time.monotonic() - started
    assert status in (201, 409) and seconds < 2, (rpm, status, reply, seconds)
    return json.loads(reply)


def filled_from_cupboard(pairs):
    """Enters a design, and has a pair approved for each of that many idle shafts."""
    path = enter(long_train(0))
    for shaft in range(1, pairs + 1):
        suggestion = ask_for_pair(path, 0, shaft, Fraction(shaft, 211))
        call("POST", f"/suggestions/{suggestion['id']}/approve")
    return path


# ## The largest inputs, whose answers are checked with Python's fractions


def check_longest_train():
    report = call("GET", f"{enter(long_train(199))}/report")
    assert not report["jammed"] and len(report["shafts"]) == 200
    for number, shaft in enumerate(report["shafts"]):
        assert speed_of(number).items() <= shaft["speed"].items(), number


def check_most_jams():
    design = long_train(199)
    path = enter(design)
    design["links"] += [mesh(0, 198)] * 201
    design["motors"] += [motor_on(shaft) for shaft in range(151, 200)]
    call("PUT", path, {"revision": 1, "design": design})
    assert call("GET", path)["design"]["links"] == design["links"]
    kinds = [jam["kind"] for jam in call("GET", f"{path}/report")["jams"]]
    assert kinds == ["locked_loop"] * 10 + ["motor_fight"] * 49


def check_hardest_searches():
    driving = Fraction(speed_of(196)["rpm"])
    smooth = [teeth for teeth in range(1, 1001) if 30**10 % teeth == 0]
    for sizes in [
        smooth[10:70],  # Many gearboxes tie.
        range(941, 1001),  # The products are as large as they get.
        [1, *range(942, 1001)],  # Many gearboxes that would be nearer need one gear twice.
        [1, 10, 100, *range(944, 1001)],
        [*range(11, 69), 400, 1000],
    ]:
        for count in (1, 2, 6):
            restock(dict.fromkeys(sizes, count))
            path = room_for_one_gearbox()
            for ratio in ["1e-12", "1e-7", "1e-4", "0.03", "0.7", "1", "30", "1e4", "1e7", "1e12"]:
                target = (driving * Fraction(ratio)).limit_denominator(10**16)
                assert "stages" in ask_for_gearbox(path, target)


def check_largest_gearbox():
    sizes = range(11, 1001, 16)[:60]
    restock(dict.fromkeys(sizes, 6))
    driving, target = Fraction(speed_of(196)["rpm"]), Fraction(22, 7)
    wanted, ratios = target / driving, []
    for stages in (1, 2, 3):
        products = sorted(set(map(math.prod, combinations_with_replacement(sizes, stages))))
        for top in products:
            at = bisect.bisect(products, top * wanted.denominator // wanted.numerator)
            ratios += [Fraction(top, bottom) for bottom in products[max(at - 1, 0):at + 1]]
    near = wanted.limit_denominator(10**40)
    best = driving * min(ratios, key=lambda ratio: abs(ratio - near))

    # The refusal gives all of the rpm, which has over a thousand digits.
    path = room_for_one_gearbox()
    assert f" {best} rpm" in ask_for_gearbox(path, target, tolerance_percent=0)["error"]
    suggestion = ask_for_gearbox(path, target)
    assert suggestion["speed"]["rpm"] == str(best) and len(suggestion["stages"]) == 3

    before = call("GET", f"{path}/report")["shafts"]
    call("POST", f"/suggestions/{suggestion['id']}/approve")
    after = call("GET", f"{path}/report")["shafts"]
    assert len(after) == 200 and after[:197] == before[:197]
    assert after[197]["speed"] == suggestion["speed"]


def check_most_gears_going_back():
    stock = dict.fromkeys(range(1, 399), 1)
    restock(stock)
    path = filled_from_cupboard(199)
    assert shown_counts() == {}

    saved = call("GET", path)
    saved["design"]["wheels"].reverse()
    call("PUT", path, {"revision": saved["revision"], "design": saved["design"]})
    assert send("DELETE", path) == (204, b"") and shown_counts() == stock


def check_most_gears_left_for_recount():
    restock(dict.fromkeys(range(1, 399), 1))
    path = filled_from_cupboard(199)
    reply = call("PUT", path, {"revision": 200, "design": long_train(0)})
    assert reply["left_for_recount"] == list(range(1, 399))
    assert send("DELETE", path) == (204, b"") and shown_counts() == {}


def check_fullest_cupboard():
    sizes = FULLEST_STOCK.keys()
    restock(FULLEST_STOCK)
    assert len(call("GET", "/cupboard")["gears"]) == 1000

    design = long_train(198)
    design["links"] += [mesh(197, 197)] * 201
    path = enter(design)
    driving, target = Fraction(speed_of(198)["rpm"]), Fraction(22, 7)
    suggestion = ask_for_pair(path, 198, 199, target)
    wanted = target / driving
    ratios = [Fraction(int(wanted * driven) + up, driven)
              for driven in sizes for up in (0, 1) if int(wanted * driven) + up in sizes]
    best = min(ratios, key=lambda ratio: abs(ratio - wanted))
    assert Fraction(suggestion["speed"]["rpm"]) == driving * best

    call("POST", f"/suggestions/{suggestion['id']}/approve")
    assert call("GET", f"{path}/report")["shafts"][199]["speed"] == suggestion["speed"]


def check_longest_mark():
    restock(FULLEST_STOCK)
    as_of = call("GET", "/cupboard")["as_of"]
    for teeth in (2, 1000):
        seen = shown_counts()[teeth]
        call("PUT", f"/cupboard/{teeth}", {"count": 0, "last_seen": seen, "as_of": as_of})
        call("PUT", f"/cupboard/{teeth}", {"count": seen, "last_seen": 0})
        stale = {"count": 0, "last_seen": seen, "as_of": as_of}
        assert send("PUT", f"/cupboard/{teeth}", stale)[0] == 409


# ## Bursts of wishes


def student_with_bench():
    """Returns a new student's token, and the path of a design whose shaft a turns at 600 rpm."""
    account = call("POST", "/accounts", {"name": "student", "role": "student"})["id"]
    token = call("POST", f"/accounts/{account}/token")["token"]
    motor = {"name": "motor", "shaft": "a", "rpm": 600, "direction": "clockwise"}
    bench = {"name": "bench", "shafts": ["a", "b"], "motors": [motor]}
    return token, f"/designs/{call('POST', '/designs', bench, token)['id']}"


def wish_at_once(students, rpm):
    """Returns each student's suggestion, and how long the last one took."""
    body = wish("a", "b", rpm, max_stages=3)
    started = time.monotonic()
    with ThreadPoolExecutor(len(students)) as pool:
        asked = [pool.submit(call, "POST", f"{path}/suggestions", body, token)
                 for token, path in students]
    return [reply.result() for reply in asked], time.monotonic() - started


# A review found this cupboard, by searching for one that makes a wish for 540 rpm slow.
HARD_STOCK = {1: 1, 17: 1, 565: 1, 705: 1, **dict.fromkeys(range(945, 1001), 6)}


def check_wishes_together():
    restock(HARD_STOCK)
    students = [student_with_bench() for _ in range(30)]
    first, seconds = wish_at_once(students[:10], 540)
    assert seconds < 2, seconds
    for suggestion in first + wish_at_once(students, 540)[0]:
        stages = [(pair["driver_teeth"], pair["driven_teeth"]) for pair in suggestion["stages"]]
        assert stages == [(945, 969), (950, 980), (952, 1000)], stages
        speed = suggestion["speed"]
        assert (speed["rpm"], speed["direction"]) == ("540", "counterclockwise"), speed


def check_drawn_wishes_together():
    """A few scarce sizes, far from a run of close ones, make the slowest searches."""
    rng = random.Random(1)
    students = [student_with_bench() for _ in range(10)]
    for _ in range(8):
        scarce = rng.randint(1, 6)
        run = range(rng.choice([1, 300, 941]), 1001)[:60 - scarce]
        others = rng.sample([teeth for teeth in range(1, 1001) if teeth not in run], scarce)
        stock = {**dict.fromkeys(run, rng.choice([1, 2, 6])), **dict.fromkeys(others, 1)}
        restock(stock)
        rpm = rng.choice([1, 540, 600, 700, 6 * 10**9])
        [alone], _ = wish_at_once(students[:1], rpm)
        together, seconds = wish_at_once(students, rpm)
        assert seconds < 2, (stock, rpm, seconds)
        assert all(suggestion["stages"] == alone["stages"] for suggestion in together)


def check_wishes_while_a_gear_comes_and_goes():
    restock(HARD_STOCK)
    students = [student_with_bench() for _ in range(30)]
    with ThreadPoolExecutor(1) as pool:
        burst = pool.submit(wish_at_once, students, 540)
        for count in [0, 6, 0, 6, 0]:
            time.sleep(0.01)
            restock({**HARD_STOCK, 969: count})
    together, _ = burst.result()
    [without_gear], _ = wish_at_once(students[:1], 540)
    restock(HARD_STOCK)
    [with_gear], _ = wish_at_once(students[:1], 540)
    for suggestion in together:
        assert suggestion["stages"] in (with_gear["stages"], without_gear["stages"])


# ## Races


def statuses_at_once(method, paths):
    with ThreadPoolExecutor(len(paths)) as pool:
        return sorted(pool.map(lambda path: send(method, path)[0], paths))


def rush_to_approve(stock, ask, winners, left):
    """Approves twelve suggestions from `ask` at once, with gears for only `winners` of them."""
    restock(stock)
    approvals = [f"/suggestions/{ask()['id']}/approve" for _ in range(12)]
    statuses = statuses_at_once("POST", approvals)
    assert statuses == [200] * winners + [409] * (12 - winners), statuses
    assert shown_counts() == left


def check_rushes_to_approve():
    slow = Fraction(1, 1000)

    # Each gearbox takes three 12s and three 60s.
    rush_to_approve({12: 10, 60: 11}, lambda: ask_for_gearbox(room_for_one_gearbox(), slow),
                    winners=3, left={12: 1, 60: 2})

    # Each pair takes a 1 and a 1,000.
    plenty = {teeth: count for teeth, count in FULLEST_STOCK.items() if teeth != 1}
    rush_to_approve({**plenty, 1: 5}, lambda: ask_for_pair(enter(long_train(1)), 0, 199, slow),
                    winners=5, left={**plenty, 1000: 999_995})


def check_rush_of_deletions():
    stock = {12: 100, 60: 100}
    restock(stock)
    paths = [filled_from_cupboard(5) for _ in range(12)]
    assert shown_counts() == {12: 40, 60: 40}
    statuses = statuses_at_once("DELETE", paths * 2)
    assert statuses == [204] * 12 + [404] * 12 and shown_counts() == stock, statuses


server = subprocess.Popen([os.environ["PROGRAM"]], env={**os.environ, "ADMIN_TOKEN": TOKEN})
try:
    wait_until_ready()
    check_longest_train()
    check_most_jams()
    check_hardest_searches()
    check_largest_gearbox()
    check_most_gears_going_back()
    check_most_gears_left_for_recount()
    check_wishes_together()
    check_drawn_wishes_together()
    check_wishes_while_a_gear_comes_and_goes()
    check_rush_of_deletions()

    # These stock all 1,000 sizes, which are slow to empty again, so they go last.
    check_rushes_to_approve()
    check_fullest_cupboard()
    check_longest_mark()
finally:
    server.terminate()
    server.wait()
