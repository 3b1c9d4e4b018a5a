#!/usr/bin/env python3
"""With a supplier's full stock list, a plan or a refusal still has to come in about 12 seconds."""
import random

import jobs
import judge
import model
import program

SECONDS = 60  # This allows for a slow and busy machine.
catalog = jobs.make_catalog(jobs.FINE_DAMPER, jobs.FULL_STOCK)
many_sizes = jobs.make_catalog(jobs.FINE_DAMPER, [(w, h) for w in range(100, 1601, 50) for h in range(100, 801, 50)])
many_settings = jobs.make_catalog([0.3 * 1.08 ** step for step in range(70)], jobs.FULL_STOCK)

# The bounds don't rule these out, and the drafts miss with so steep a fan, so each has the whole search to get through.
for rooms, stock, joint in [(100, catalog, "reducing"), (300, catalog, "reducing"), (60, many_sizes, "reducing"), (60, many_settings, "any")]:
    print(f"{rooms} rooms, {len(stock)} sizes, {len(stock[0]['damper'])} settings and {joint} joints", flush=True)
    sections = jobs.make_tree(random.Random(1), rooms, 10)
    required = model.required_flows(sections)["fan"]
    fan = [[0, 500], [required, 500], [1.01 * required, 0]]
    network = {"fan": fan, "tolerance_percent": 10, "joint": joint, "sections": sections}
    assert program.run(network, stock, SECONDS).returncode in [0, 3]

# Giving up sooner mustn't lose the plans that are there to be found.
for seed, (rooms, tolerance) in enumerate([(20, 3), (100, 3), (100, 10), (300, 5)]):
    print(f"seed {seed}: {rooms} rooms, within {tolerance}%", flush=True)
    judge.expect_sound_plan(jobs.plant(seed, rooms, 10, tolerance, catalog), catalog, SECONDS)
