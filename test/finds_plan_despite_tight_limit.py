#!/usr/bin/env python3
"""Each of these networks has a limit drawn tight around a known plan. The program still has to find one."""
import itertools

import jobs
import judge
import model


def at_speed_limit(network, sizes, flows, trunks):
    """Leaves each of `trunks` no deeper size, and 0.1% to spare in its speed."""
    required = model.required_flows(network["sections"])
    for trunk in trunks:
        name = trunk["name"]
        trunk["depth"] = model.height(sizes[name])
        trunk["max_speed"] = 1.001 * max(required[name], flows[name]) * 1000 / model.area(sizes[name])


def full_riser(network, sizes, flows):
    at_speed_limit(network, sizes, flows, network["sections"][:1])


def full_branch(network, sizes, flows):
    at_speed_limit(network, sizes, flows, [s for s in network["sections"] if "room" not in s][1:2])


def fan_curve_ends(network, _sizes, flows):
    last = 1.001 * max(flows["fan"], model.required_flows(network["sections"])["fan"])
    network["fan"][2:] = [[last, model.look_up(network["fan"], last)]]


def fan_curve_starts(network, _sizes, flows):
    first = 0.999 * min(flows["fan"], model.required_flows(network["sections"])["fan"])
    network["fan"][:2] = [[first, model.look_up(network["fan"], first)]]


def steep_fan(network, _sizes, flows):
    pressure = model.look_up(network["fan"], flows["fan"])
    network["fan"] = [[flows["fan"] * x, pressure * y] for x, y in [(0, 3), (0.9, 2), (1.1, 0)]]


catalogs = [jobs.make_catalog(damper) for damper in [jobs.FINE_DAMPER, jobs.COARSE_DAMPER]]
for tighten in [full_riser, full_branch, fan_curve_ends, fan_curve_starts, steep_fan]:
    for seed, (catalog, rooms, tolerance, _) in enumerate(itertools.product(catalogs, [15, 40], [5, 10], range(8))):
        print(f"seed {seed}: {rooms} rooms, within {tolerance}%, {tighten.__name__}", flush=True)
        judge.expect_sound_plan(jobs.plant(seed, rooms, 10, tolerance, catalog, tighten), catalog)
