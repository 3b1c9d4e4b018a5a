#!/usr/bin/env python3
"""Each of these networks has a plan. The program has to find one, and it has to keep the rules."""
import itertools

import jobs
import judge

dampers = [jobs.FINE_DAMPER, jobs.COARSE_DAMPER]
shapes = [(1, 4), (2, 4), (5, 4), (12, 4), (30, 10), (60, 60), (150, 10)]
for seed, (damper, (rooms, corridor), tolerance) in enumerate(itertools.product(dampers, shapes, [3, 10])):
    print(f"seed {seed}: {rooms} rooms, within {tolerance}%", flush=True)
    catalog = jobs.make_catalog(damper)
    judge.expect_sound_plan(jobs.plant(seed, rooms, corridor, tolerance, catalog), catalog)
