#!/usr/bin/env python3
"""Runs the built server with the largest inputs it allows, and with a long history."""
import http.client
import json
import os
import random
import subprocess
import time
from concurrent.futures import ThreadPoolExecutor
from datetime import datetime, timedelta, timezone
from decimal import Decimal

TOKEN = "the admin's token for this script"
BATCHES = int(os.environ.get("BATCHES", 300))  # Each has 10 steps.
START = datetime(2020, 1, 1, tzinfo=timezone.utc)


def call(path, body=None, refusal=None):
    connection = http.client.HTTPConnection("127.0.0.1", int(os.environ["PORT"]), timeout=600)
    headers = {"authorization": f"Bearer {TOKEN}", "content-type": "application/json"}
    sent = None if body is None else json.dumps(body)
    connection.request("GET" if body is None else "POST", path, sent, headers)
    reply = connection.getresponse()
    text = reply.read()
    connection.close()
    assert reply.status == refusal if refusal else reply.status < 300, (path, reply.status, text)
    return json.loads(text, parse_float=Decimal) if text.startswith(b"{") else None


def timed(label, path, body=None, refusal=None):
    began = time.monotonic()
    result = call(path, body, refusal)
    print(f"{time.monotonic() - began:6.2f} s  {label}", flush=True)
    return result


def at(minutes):
    return (START + timedelta(minutes=minutes)).isoformat()


def check_carry_over(batch):
    steps = [step["estimate"] for step in batch["steps"]]
    assert all(a["left"] == b["entered"] and a["left"]["ml"] > 0 for a, b in zip(steps, steps[1:]))


def largest_values():
    names = [f"{n:040}" for n in range(100)]
    for name in names:
        call("/ingredients", {"name": name})

    # Each solution has every ingredient, and as much as it may of one of them. A recipe has only 20
    # ranges, so its supplies are like those but give the other ingredients as 0.
    ranged = names[:20]
    impure = dict(zip(ranged, names[20:]))
    for own in ranged:
        strengths = {name: 2_000_000 if name == own else 1_000_000 for name in names}
        call("/solutions", {"name": impure[own], "mg_per_l": strengths})
        call("/solutions", {"name": own, "mg_per_l": {**strengths, **dict.fromkeys(names[20:], 0)}})

    recipe = {
        "level": {"low_ml": 1, "target_ml": 100_000_000},
        "drag_out_ml_per_wafer": 1000,
        "ranges": {name: {"low": 1_040_000, "target": 1_050_000, "high": 1_060_000} for name in ranged},
        "consumption": {name: {"mg_per_wafer": 1_000_000, "mg_per_amp_hour": 1_000_000} for name in names},
        "supplies": ranged,
        "max_drain_percent": 99,
    }
    timed("largest recipe", "/tanks", {"name": "vat", "capacity_ml": 100_000_000, "recipe": recipe})

    unlimited = {"recipe": {**recipe, "supplies": ranged[:19] + [impure[ranged[19]]]}}
    refused = timed("largest recipe that lacks a range", "/tanks/vat/recipes", unlimited, 422)
    assert refused["code"] == "no_range" and refused["field"] in [f"{names[39]}.{name}" for name in names[20:]]

    # Ten milliliters can't hold some of each supply, so every way of rounding is tried.
    tiny = {**recipe, "level": {"low_ml": 1, "target_ml": 10}}
    refused = timed("hardest recipe", "/tanks", {"name": "cup", "capacity_ml": 10, "recipe": tiny}, 422)
    assert refused["code"] == "no_fresh_fill"

    fill = call("/tanks/vat/recommendation")
    assert fill["action"] == "fresh_fill" and len(fill["add"]) == 20
    pours = [{**pour, "solution": impure[pour["solution"]]} for pour in fill["add"]]
    timed("largest top-up", "/tanks/vat/top-ups", {"add": pours, "at": at(0)})

    steps = [{"tank": "vat", "amp_hours": 1_000_000, "at": at(10)}] * 50
    for n in range(5):
        batch = timed("largest batch", "/batches", {"name": f"{n:0100}", "wafers": 10_000, "steps": steps})

    for minute in (5, 20):
        results = {"mg_per_l": {name: 2_000_000 for name in names}, "sampled_at": at(minute)}
        timed("largest result", "/tanks/vat/measurements", results)

    check_carry_over(timed("largest batch shown", f"/batches/{batch['id']}"))
    assert len(timed("largest page", "/tanks/vat/entries")["items"]) == 100
    assert timed("hardest recommendation", "/tanks/vat/recommendation")["action"] != "nothing"

    # The result at minute 20 has every ingredient at its limit, so just the reading's water can go.
    left_ml = call("/tanks/vat")["ml"]
    timed("largest reading", "/tanks/vat/readings", {"ml": 100_000_000, "at": at(30)})
    fastest = {**recipe, "evaporation_ml_per_hour": 100_000}
    timed("fastest rate", "/tanks/vat/recipes", {"recipe": fastest, "at": at(30)})
    assert call("/tanks/vat?at=2020-01-01T01:30:00Z")["ml"] == 99_900_000
    assert timed("longest wait", "/tanks/vat?at=9999-12-31T23:59:59Z")["ml"] == left_ml
    advice = timed("recommendation after it", "/tanks/vat/recommendation?at=9999-12-31T23:59:59Z")
    assert advice["action"] != "nothing"

    # Each of the 20 pours of this fill would round up, and together they would pass the brim.
    steps = {name: 98_099 for name in ranged}
    assert all(2 * (pour["ml"] % 98_099) >= 98_099 for pour in fill["add"])
    stepped = {**recipe, "pour_step_ml": steps}
    timed("recipe with the most steps", "/tanks", {"name": "vat-2", "capacity_ml": 100_000_000, "recipe": stepped})
    rounded = timed("most rounding", "/tanks/vat-2/recommendation")
    assert len(rounded["add"]) == 20 and all(pour["ml"] % 98_099 == 0 for pour in rounded["add"])
    call("/tanks/vat-2/top-ups", {"add": rounded["add"], "at": at(0)})
    assert call("/tanks/vat-2")["out_of_range"] == []

    largest = {**recipe, "pour_step_ml": {name: 100_000 for name in ranged}}
    timed("largest steps", "/tanks/vat/recipes", {"recipe": largest, "at": at(30)})
    assert timed("hardest recommendation in them", "/tanks/vat/recommendation")["action"] != "nothing"
    return names


def longest_search(names):
    """With ranges this narrow, the solver uses up its tries at most sizes of drain."""
    rng = random.Random(1)
    targets = {name: rng.randrange(10, 100) * 10 ** rng.randrange(3) for name in names}
    call("/solutions", {"name": "exact", "mg_per_l": targets})
    for n, name in enumerate(names):
        call("/solutions", {"name": f"strong-{n}", "mg_per_l": {name: targets[name] * rng.randrange(20, 200)}})

    recipe = {
        "level": {"low_ml": 50_000, "target_ml": 90_000},
        "drag_out_ml_per_wafer": 0,
        "ranges": {name: {"low": round(t - 0.002, 3), "target": t, "high": round(t + 0.002, 3)} for name, t in targets.items()},
        "supplies": ["exact", "water"] + [f"strong-{n}" for n in range(len(names))],
        "max_drain_percent": 99,
    }
    call("/tanks", {"name": "fussy", "capacity_ml": 100_000, "recipe": recipe})
    call("/tanks/fussy/top-ups", {"add": [{"solution": "exact", "ml": 50_000}], "at": at(0)})
    worn = {name: t * rng.randrange(90, 100) / 100 for name, t in targets.items()}
    call("/tanks/fussy/measurements", {"mg_per_l": worn, "sampled_at": at(1)})
    assert timed("longest search", "/tanks/fussy/recommendation")["action"] == "fresh_fill"


def most_doubt(names):
    """A page of the largest batches, with every ingredient and the level in doubt at each step."""
    def recipe(ranged):
        ranges = {name: {"low": 0, "target": 0, "high": 1} for name in ranged}
        return {"level": {"low_ml": 1000, "target_ml": 1000}, "drag_out_ml_per_wafer": 0, "ranges": ranges}

    call("/tanks", {"name": "sink", "capacity_ml": 1000, "recipe": recipe([])})
    call("/tanks/sink/top-ups", {"add": [{"solution": "water", "ml": 1000}], "at": at(-200)})
    for n in range(100):
        steps = [{"tank": "sink", "amp_hours": 0, "at": at(n - 199)}] * 50
        call("/batches", {"name": f"doubted {n}", "wafers": 1, "steps": steps})
    assert len(timed("largest page to release", "/batches?out_of_range=false&tank=sink")["items"]) == 100

    # A recipe has 20 ranges at most, so it takes five.
    doubts = []
    for n in range(5):
        ranged = names[20 * n : 20 * n + 20]
        call("/tanks/sink/recipes", {"recipe": recipe(ranged), "at": at(n - 10)})
        results = {"mg_per_l": {name: 2 for name in ranged}, "sampled_at": at(n - 10)}
        result = timed("result that doubts 5000 steps", "/tanks/sink/measurements", results)
        doubts += [{"ingredient": name, "measurement": result["id"]} for name in ranged]

    reading = timed("reading that doubts 5000 steps", "/tanks/sink/readings", {"ml": 999, "at": at(0)})
    doubts.append({"reading": reading["id"]})

    held = timed("largest page to hold", "/batches?out_of_range=true&tank=sink")["items"]
    assert [step["in_doubt"] for batch in held for step in batch["steps"]] == [doubts] * 5000
    assert call("/batches?out_of_range=false&tank=sink")["items"] == []


def long_history(names):
    call("/solutions", {"name": "makeup", "mg_per_l": {name: 1000 for name in names}})
    recipe = {
        "level": {"low_ml": 1, "target_ml": 100_000_000},
        "drag_out_ml_per_wafer": 4,
        "ranges": {name: {"low": 900, "target": 1000, "high": 1100} for name in names},
        "consumption": {name: {"mg_per_wafer": 1} for name in names},
        "supplies": ["makeup"],
    }
    tanks = [f"line-{n}" for n in range(10)]
    for tank in tanks:
        call("/tanks", {"name": tank, "capacity_ml": 100_000_000, "recipe": recipe})
        call(f"/tanks/{tank}/top-ups", {"add": [{"solution": "makeup", "ml": 100_000_000}], "at": at(0)})

    def run(n):
        steps = [{"tank": tank, "amp_hours": 1, "at": at(30 + n + i)} for i, tank in enumerate(tanks)]
        return call("/batches", {"name": f"lot {n}", "wafers": 25, "steps": steps})["id"]

    began = time.monotonic()
    with ThreadPoolExecutor(4) as operators:
        ids = list(operators.map(run, range(BATCHES)))
    print(f"{time.monotonic() - began:6.2f} s  {BATCHES} batches", flush=True)

    suspects = "/batches?out_of_range=true&tank=line-0"
    assert timed("search that finds nothing", suspects)["items"] == []
    late = {"mg_per_l": {names[0]: 500}, "sampled_at": at(1)}
    timed(f"result from before {10 * BATCHES} entries", "/tanks/line-0/measurements", late)
    assert [found["id"] for found in timed("search", suspects)["items"]] == sorted(ids)[:100]
    assert timed("tied drain", "/tanks/line-0/drains", {"all": True, "at": at(1)}, 409)["code"] == "same_time"
    assert timed("longest query", suspects + "&a" * 15_000, refusal=400)["field"] == "a"
    check_carry_over(call(f"/batches/{ids[-1]}"))
    assert timed("tank", "/tanks/line-0")["ml"] == 100_000_000 - 100 * BATCHES

    warm = {"recipe": {**recipe, "evaporation_ml_per_hour": 100.5}, "at": at(0)}
    timed(f"rate from before {10 * BATCHES} entries", "/tanks/line-0/recipes", warm)
    hours = BATCHES  # By then they've all been run.
    reading = call("/tanks/line-0/readings", {"ml": 100_000_000, "at": at(60 * hours)})
    assert call(f"/entries/{reading['id']}")["estimate"]["corrected_ml"] == 100 * BATCHES + 1005 * hours // 10


def wait_until_healthy():
    for _ in range(600):
        try:
            return call("/healthz")
        except (OSError, AssertionError):
            time.sleep(0.1)
    raise TimeoutError("the server didn't start")


with open("server.log", "w") as log:
    server = subprocess.Popen([os.environ["PROGRAM"]], env={**os.environ, "ADMIN_TOKEN": TOKEN}, stderr=log)
    try:
        wait_until_healthy()
        ingredients = largest_values()
        longest_search(ingredients[:18])
        long_history(ingredients[:5])
        most_doubt(ingredients)
    except BaseException:
        print("".join(open("server.log").readlines()[-10:]))
        raise
    finally:
        server.terminate()
        server.wait()
