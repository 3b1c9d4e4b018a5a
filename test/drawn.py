#!/usr/bin/env python3
"""Each of these offices gets a plan. With just that plan's sizes fixed, its dampers still have to be set."""
import random

import jobs

catalog = jobs.make_catalog(jobs.FINE_DAMPER)

print("20 rooms, five without dampers", flush=True)
sections = jobs.make_tree(random.Random(31), 20, 10)
for room in [s for s in sections if "room" in s][::4]:
    room["damper"] = False
network = {"fan": [[0, 450], [3294, 0]], "tolerance_percent": 10, "sections": sections}
jobs.fix(network, jobs.expect_sound_plan(network, catalog)[1])
jobs.expect_sound_plan(network, catalog)
