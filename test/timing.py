#!/usr/bin/env python3
# Checks that nothing which can take the search on to more turns makes it much slower, in any
# combination. Each job is held to a multiple of the processor time that the plain one takes.
import itertools
import resource

from supplier import (
    always_gapped, changed, curve_into_saturation, dear_gaps, free_wire, job, needing, run, stock,
    tolerances,
)

MAX_RATIO = 4

# Among free designs the one with the least loss wins, and that can have seven times the turns.
MAX_RATIO_WITH_FREE_WIRE = 12

CHANGES = [curve_into_saturation, dear_gaps, always_gapped, stock, free_wire]


def seconds(job):
    before = resource.getrusage(resource.RUSAGE_CHILDREN)
    run(job)
    after = resource.getrusage(resource.RUSAGE_CHILDREN)
    return after.ru_utime + after.ru_stime - before.ru_utime - before.ru_stime


slow = []
few_cores = {**job, "cores": job["cores"][:12]}
for plain in [
    changed(few_cores, needing(22000, 0.1, 0.02), tolerances(0.02)),
    changed(few_cores, needing(100000, 0.01, 0.01)),
]:
    peak = plain["requirement"]["peak_a"]
    plain_seconds = sum(seconds(plain) for _ in range(3)) / 3
    for count in range(1, len(CHANGES) + 1):
        for changes in itertools.combinations(CHANGES, count):
            variant = changed(plain, *changes)
            ratio = seconds(variant) / plain_seconds
            limit = MAX_RATIO_WITH_FREE_WIRE if free_wire in changes else MAX_RATIO
            if ratio > limit:
                # One short run can be slowed by other work on the machine, so take a larger sample.
                pairs = [(seconds(variant), seconds(plain)) for _ in range(5)]
                ratio = sum(pair[0] for pair in pairs) / sum(pair[1] for pair in pairs)

            if ratio > limit:
                names = ", ".join(change.__name__ for change in changes)
                slow.append(f"{ratio:.0f} times as long at {peak} A with {names}")

assert not slow, "\n".join(slow)
