#!/usr/bin/env python3
"""Runs each command on a desk far larger than a real one, and prints how long it took."""
import json
import os
import subprocess
import time
from datetime import date, timedelta

PORTS, SHIPS, VOYAGES_EACH, VOYAGES_OF_BUSIEST = 500, 300, 20, 2000


def day(n):
    return str(date.today() + timedelta(days=n + 2))


def run(command, exit_code=0):
    start = time.monotonic()
    ran = subprocess.run([os.environ["PROGRAM"], *command.split()], capture_output=True, text=True)
    print(f"{time.monotonic() - start:.2f} s  {command[:40]}")
    assert ran.returncode == exit_code, ran.stderr
    return ran.stdout + ran.stderr


def load(path):
    with open(f"desk/{path}.json") as file:
        return json.load(file)


def save(path, value):
    with open(f"desk/{path}.json", "w") as file:
        json.dump(value, file)


with open("days.csv", "w") as table:
    table.write("from,to,days\n")
    table.writelines(f"p{a},p{b},2\n" for a in range(PORTS) for b in range(a))

terms = f"--to Acme --load p0 {day(0)} --discharge p1 {day(2)} --reply-by {day(0)}T00:00:00Z"
run("init days.csv")
run(f"add-ship spare p0 {day(0)}")
run(f"offer sample spare {terms}")

# The rest of the desk is copied from those two files, which is quicker than trading.
ship, cargo = load("ships/spare"), load("cargoes/sample")
[offer] = cargo["offers"]
total = 0
for s in range(SHIPS):
    names = [f"c{s}-{n}" for n in range(VOYAGES_EACH if s else VOYAGES_OF_BUSIEST)]
    total += len(names)
    save(f"ships/s{s}", {**ship, "name": f"s{s}", "cargoes": names})
    for n, name in enumerate(names):
        cargo["name"], offer["id"] = name, f"{name}/1"
        offer["ship"] = f"s{s}"
        offer["terms"]["voyage"]["load"]["day"] = day(4 * n)
        offer["terms"]["voyage"]["discharge"]["day"] = day(4 * n + 2)
        save(f"cargoes/{name}", cargo)

run("decline sample/1")
assert "c0-0/1 stands in the way" in run(f"offer extra s0 {terms}", exit_code=1)
run("counter c0-0/1 --rate WS90")
run("substitute c0-0/2 spare")
run(f"offer extra s0 {terms}")
run("accept extra/1")
run("accept c0-1/1")
run("substitute c0-1/1 spare")
run(f"position s0 p0 {day(-1)}")
run("sailing-days days.csv")
os.remove("desk/sailing-days.csv")
run("init days.csv")
assert run("expire") == ""
assert run("history c0-0").count("\n") == 2
assert run("schedule").count("for Acme") == total + 1

# Then the whole fleet runs late.
run("accept c0-1000/1")
assert run(f"delay s0 p0 {day(100)}").count(" days late") == VOYAGES_OF_BUSIEST - 1
for s in range(1, SHIPS):
    save(f"ships/s{s}", {**load(f"ships/s{s}"), "is_late": True})

assert "s0 would be 99 days late" in run(f"postpone extra/1 {day(1)} {day(3)}", exit_code=1)
run("sailing-days days.csv")
assert run("schedule").count("running late") == SHIPS
run("cancel c0-1000/1")
run(f"position s0 p0 {day(-1)}")
run(f"postpone extra/1 {day(1)} {day(3)}")
run("cancel extra/2")

# Then the cargo of a voyage that has begun doesn't turn up, with all her others still ahead.
cargo = load("cargoes/extra")
cargo["offers"] = cargo["offers"][:1]
[offer] = cargo["offers"]
offer["status"] = {"agreed": f"{day(-9)}T00:00:00Z"}
offer["terms"]["voyage"]["load"]["day"] = day(-4)
save("cargoes/extra", cargo)
save("ships/s0", {**load("ships/s0"), "position": {"port": "p0", "day": day(-4)}})
assert "the loading day has passed" in run("cancel extra/1", exit_code=1)
assert run("cancel extra/1 --not-loaded").endswith(", canceled\n")
assert run("schedule s0").startswith("s0: needs a new position")

# Then an old copy of her file comes back, which lacks all her promises.
save("ships/s0", {**load("ships/s0"), "cargoes": [], "is_late": True})
for command in ["schedule s0", f"delay s0 p0 {day(0)}", f"offer extra s0 {terms}"]:
    assert "ships/s0.json is lost or out of date" in run(command, exit_code=4)
