#!/usr/bin/env python3
"""Each of these networks has a constant-airflow fan, whose curve ends in a near-vertical drop, and has a plan."""
import json
import pathlib
import random
import re

import jobs
import judge
import model
import program

OFFICE_REPORT = """\
Every room gets its air, within 10%.

Section  Size       Damper  Airflow  Speed  Limit  Depth   Loss
         mm                     L/s    m/s    m/s     mm     Pa
riser    315 round  -         345.0   4.43   6.00    500  11.79
east     300x150    -         197.6   4.39   4.50    220  22.55
e1       160 round  3          64.8   3.22   3.50    250  48.90
e2       250 round  4         132.8   2.71   3.50    250  48.90
west     250 round  1         147.4   3.00   4.50    250  18.76
w1       200 round  4          88.9   2.83   3.00    250  52.69
w2       250x100    5          58.4   2.34   3.50    120  52.69

Room          Section  Needs   Gets  Off by  Path loss  Surplus
                         L/s    L/s                 Pa       Pa
Reception     e1        60.0   64.8   +8.0%      56.40   943.60
Open office   e2       140.0  132.8   -5.1%      55.24   944.76
Meeting room  w1        90.0   88.9   -1.2%      46.62   953.38
Kitchen       w2        55.0   58.4   +6.2%      40.66   959.34

Worst path: riser > east > e1
With its dampers open, it loses 56.40 Pa of the 1000.00 Pa that the fan provides at 345.0 L/s.
With the dampers set, the fan runs at 345.0 L/s and 83.25 Pa.
Duct surface: 42.16 m2
"""

print("the example office, fully fixed", flush=True)
examples = pathlib.Path(__file__).parent.parent / "examples"
office = json.loads((examples / "office.json").read_text())
office["fan"] = [[0, 1000], [345, 1000], [345.01, 0]]
sizes = ["315 round", "300x150", "160 round", "250 round", "250 round", "200 round", "250x100"]
for section, size, setting in zip(office["sections"], sizes, [None, None, "3", "4", "1", "4", "5"]):
    section.update(size=size, setting=setting)
outcome = program.run(office, json.loads((examples / "catalog.json").read_text())["sizes"])
assert (outcome.returncode, outcome.stdout) == (0, OFFICE_REPORT), outcome

print("100 rooms, with 10,000 combinations", flush=True)
catalog = jobs.make_catalog(jobs.FINE_DAMPER)
sections = jobs.make_tree(random.Random(1), 100, 10)
network = {"fan": [[0, 200], [13328, 200]], "tolerance_percent": 10, "sections": sections}
jobs.fix(network, *judge.expect_sound_plan(network, catalog)[1:])
for section in [s for s in sections if "room" in s][:4]:
    del section["setting"]
network["fan"] = [[0, 1000], [6664, 1000], [6664.001, 0]]
judge.expect_sound_plan(network, catalog, seconds=60)


def expect_plan_with_any_drop(network):
    """Fixes a plan, and gives it fans that drop through the point where it runs."""
    _, sizes, settings = judge.expect_sound_plan(network, catalog)
    jobs.fix(network, sizes, settings)
    sections = network["sections"]
    held = round(max(model.settle(network, sizes, settings)["fan"], model.required_flows(sections)["fan"]), 6)
    for top, width in [(10000, 0.000001), (1000000, 0.000001), (10000, 0.001), (10000, 0.1)]:
        network["fan"] = [[0, top], [held, top], [held + width, 0]]
        report, _, _ = judge.expect_sound_plan(network, catalog)
        flows = model.settle(network, sizes, settings)
        path = sections[:1 + next(at for at, s in enumerate(sections) if "room" in s)]
        lost = sum(model.loss(s, sizes[s["name"]], settings[s["name"]], flows[s["name"]]) for s in path)
        assert abs(float(re.search(r"the fan runs at \S+ L/s and (\S+) Pa", report)[1]) - lost) < 0.0051, lost


for seed, (rooms, corridor) in enumerate([(5, 4), (100, 10), (300, 300), (2000, 10)]):
    print(f"seed {seed}: {rooms} rooms, with any drop", flush=True)
    expect_plan_with_any_drop(jobs.plant(seed, rooms, corridor, 10, catalog))
