#!/usr/bin/env python3
# Runs a catalog of 1,000 cores and 37 wires through the built program, $PROGRAM, and checks the
# rules against what it prints.
import re
from decimal import Decimal

from supplier import (
    changed, cores, curve_into_saturation, dear_gaps, free_wire, job, needing, run, tolerances, wires,
)


def numbers(text):
    return [Decimal(number) for number in re.findall(r"\d+(?:\.\d+)?", text)]


# Yields each sheet's core, its rows by their labels, and its text.
def sheets(report):
    for name, body in re.findall(r"^Winding sheet \d+: (\w+).*\n((?:  .*\n)+)", report, re.M):
        yield name, dict(re.split(r"  +", line.strip()) for line in body.splitlines()), body


# Returns the cost of each core that passes.
def check(report):
    passed, costs = [], []
    for name, sheet, body in sheets(report):
        window = {side: Decimal(str(size)) for side, size in cores[name]["window"].items()}
        outer = Decimal(str(wires[sheet["Wire"].split(",")[0]]["outer_mm"]))
        groups = [(int(count), int(turns)) for count, turns in re.findall(r"(\d+) of (\d+)", sheet["Layers"])]
        layers = sum(count for count, _ in groups)

        assert sum(count * turns for count, turns in groups) == int(sheet["Turns"]), body
        assert all(turns * outer <= window["length_mm"] for _, turns in groups), body
        assert layers * outer + (layers - 1) * Decimal("0.05") <= window["depth_mm"], body
        assert numbers(sheet["Inductance"])[0] >= 220, body
        assert numbers(sheet["Temperature"])[0] < 100, body
        assert numbers(sheet["Flux density"])[0] <= 390, body
        total, *parts = numbers(sheet["Cost"])
        assert total == sum(parts), body
        passed.append(name)
        costs.append(total)

    rejected = re.findall(r"^Rejected: (\w+)", report, re.M)
    assert sorted(passed + rejected) == sorted(cores)
    assert costs == sorted(costs)
    assert re.findall(r"^ *\d+  (core\d+)", report, re.M) == passed
    assert len(passed) > 500 and len(rejected) > 100
    return dict(zip(passed, costs))


plain_costs = check(run(job))

# Tolerances never pass a core or make it cheaper, and each core that they rule out is told so.
report = run(changed(job, tolerances(0.05)))
loose_costs = check(report)
assert all(cost >= plain_costs[name] for name, cost in loose_costs.items())
blamed = re.findall(r"^Rejected: (\w+).*\n(?:  .*\n)*  It would pass without its", report, re.M)
assert blamed and set(blamed) == plain_costs.keys() - loose_costs.keys()

# Stock changes no verdict and raises no cost. A sheet says so just if its gap is listed, and free.
stocked = changed(job)
for number, core in enumerate(stocked["cores"]):
    sizes = [2, 0.1, 1, 0.5, 1.5][number % 5:]
    core["gap"]["stock_mm"] = [size for size in sizes if size <= core["gap"]["max_mm"]]

report = run(stocked)
stocked_costs = check(report)
assert stocked_costs.keys() == plain_costs.keys()
assert all(cost <= plain_costs[name] for name, cost in stocked_costs.items())
stock = {core["name"]: core["gap"]["stock_mm"] for core in stocked["cores"]}
for name, sheet, body in sheets(report):
    is_listed = float(numbers(sheet["Air gap"])[0]) in stock[name]
    assert sheet["Air gap"].endswith(", from stock") == is_listed, body
    assert ("gap 0.0000" if is_listed else "gap 0.1500") in sheet["Cost"], body

assert 100 < report.count("from stock") < len(stocked_costs) - 20

# A choke for a small current can take fine wire, of which a gap's price would buy thousands of
# turns. The search has no need to try those, whether or not a core can be had without a gap.
choke = changed(job, needing(1000, 0.1, 0.02), dear_gaps)
for number, core in enumerate(choke["cores"]):
    core["gap"]["min_mm"] = 0.1 if number % 4 else 0

assert run(choke).startswith("1000 of 1,000 cores")

# A curve that goes on into saturation keeps an ungapped core on it for thousands of turns.
deep = changed(job, needing(22000, 0.1, 0.02), curve_into_saturation, tolerances(0.02), dear_gaps)
assert run(deep).startswith("1000 of 1,000 cores")

# With wire on hand, more turns cost no more, and only their loss can end the search.
on_hand = changed(job, needing(100000, 0.01, 0.01), free_wire)
assert run(on_hand).startswith("1000 of 1,000 cores")
