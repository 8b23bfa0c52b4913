#!/usr/bin/env python3
# Checks that nothing which can take the search on to more turns makes it much slower, in any
# combination. Each job is held to a multiple of the processor time that the plain one takes.
import copy
import itertools
import resource

from supplier import job, run

MAX_RATIO = 4

# Among free designs the one with the least loss wins, and that can have seven times the turns.
MAX_RATIO_WITH_FREE_WIRE = 12


def curve_into_saturation(job):
    job["materials"][0]["magnetization"] += [[10000, 401], [100000, 514]]


def dear_gaps(job):
    for core in job["cores"]:
        core["gap"]["price"] = 1


def always_gapped(job):
    for core in job["cores"]:
        core["gap"]["min_mm"] = 0.05


def stock(job):
    for core in job["cores"]:
        core["gap"]["stock_mm"] = [0.5, 1]


def free_wire(job):
    for wire in job["wires"]:
        wire["price_per_m"] = 0


CHANGES = [curve_into_saturation, dear_gaps, always_gapped, stock, free_wire]


def seconds(job):
    before = resource.getrusage(resource.RUSAGE_CHILDREN)
    run(job)
    after = resource.getrusage(resource.RUSAGE_CHILDREN)
    return after.ru_utime + after.ru_stime - before.ru_utime - before.ru_stime


slow = []
for inductance, peak, ripple, is_loose in [(22000, 0.1, 0.02, True), (100000, 0.01, 0.01, False)]:
    plain = copy.deepcopy({**job, "cores": job["cores"][:12]})
    plain["requirement"].update(inductance_uh=inductance, peak_a=peak, ripple_a=ripple)
    if is_loose:
        plain["materials"][0]["tolerance_percent"] = 25
        for core in plain["cores"]:
            core["gap"]["tolerance_mm"] = 0.02

    plain_seconds = sum(seconds(plain) for _ in range(3)) / 3
    for count in range(1, len(CHANGES) + 1):
        for changes in itertools.combinations(CHANGES, count):
            changed = copy.deepcopy(plain)
            for change in changes:
                change(changed)

            ratio = seconds(changed) / plain_seconds
            limit = MAX_RATIO_WITH_FREE_WIRE if free_wire in changes else MAX_RATIO
            if ratio > limit:
                # One short run can be slowed by other work on the machine, so take a larger sample.
                pairs = [(seconds(changed), seconds(plain)) for _ in range(5)]
                ratio = sum(pair[0] for pair in pairs) / sum(pair[1] for pair in pairs)

            if ratio > limit:
                names = ", ".join(change.__name__ for change in changes)
                slow.append(f"{ratio:.0f} times as long at {peak} A with {names}")

assert not slow, "\n".join(slow)
