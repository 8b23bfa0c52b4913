# A catalog of 1,000 cores and 37 wires, for the scripts that run the built program, $PROGRAM.
import copy
import json
import os
import subprocess
from pathlib import Path

job = json.loads((Path(__file__).parent / "../examples/buck.json").read_text())

wires = {}
for gauge in range(8, 45):
    copper = 0.127 * 92 ** ((36 - gauge) / 39)
    wires[f"AWG{gauge}"] = {
        "copper_mm": round(copper, 4),
        "outer_mm": round(copper * 1.1, 4),
        "price_per_m": round(0.002 + 0.11 * copper**2, 4),
    }

cores = {}
for number in range(1000):
    scale = 0.4 + number * 377 % 1000 / 500  # The sizes come in no order.
    cores[f"core{number}"] = {
        "material": "power ferrite",
        "price": round(1.45 * scale**3, 4),
        "area_mm2": 97 * scale**2,
        "path_mm": round(78.6 * scale, 2),
        "surface_mm2": 4900 * scale**2,
        "window": {
            "length_mm": round(20.9 * scale, 2),
            "depth_mm": round(5.8 * scale, 2),
            "perimeter_mm": round(42 * scale, 2),
        },
        "gap": {"min_mm": 0, "max_mm": round(2.5 * scale, 2), "price": 0.15},
    }

job["wires"] = [{"name": name, **wire} for name, wire in wires.items()]
job["cores"] = [{"name": name, **core} for name, core in cores.items()]


# Returns a copy of the job with these changes, each of which is a function that edits one.
def changed(job, *changes):
    job = copy.deepcopy(job)
    for change in changes:
        change(job)

    return job


def needing(inductance_uh, peak_a, ripple_a):
    def change(job):
        job["requirement"].update(inductance_uh=inductance_uh, peak_a=peak_a, ripple_a=ripple_a)

    return change


# The ferrite's permeability is within 25%, and each gap within this much.
def tolerances(gap_mm):
    def change(job):
        job["materials"][0]["tolerance_percent"] = 25
        for core in job["cores"]:
            core["gap"]["tolerance_mm"] = gap_mm

    return change


def curve_into_saturation(job):
    job["materials"][0]["magnetization"] += [[10000, 401], [100000, 514]]


def dear_gaps(job):
    for core in job["cores"]:
        core["gap"]["price"] = 1


def always_gapped(job):
    for core in job["cores"]:
        core["gap"]["min_mm"] = 0.05


def stock(job):
    for core in job["cores"]:
        core["gap"]["stock_mm"] = [0.5, 1]


def free_wire(job):
    for wire in job["wires"]:
        wire["price_per_m"] = 0


def run(job):
    return subprocess.run(
        [os.environ["PROGRAM"], "-"],
        input=json.dumps(job), stdout=subprocess.PIPE, encoding="utf-8", check=True, timeout=60,
    ).stdout
