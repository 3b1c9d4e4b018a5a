#!/usr/bin/env python3
"""Each of these offices gets a plan. With just that plan's sizes fixed, its dampers still have to be set."""
import random

import jobs
import judge
import model

catalog = jobs.make_catalog(jobs.FINE_DAMPER)


def expect_dampers_set(network):
    jobs.fix(network, judge.expect_sound_plan(network, catalog)[1])
    judge.expect_sound_plan(network, catalog)


print("20 rooms, five without dampers", flush=True)
sections = jobs.make_tree(random.Random(31), 20, 10)
for room in [s for s in sections if "room" in s][::4]:
    room["damper"] = False
expect_dampers_set({"fan": [[0, 450], [3294, 0]], "tolerance_percent": 10, "sections": sections})


def draw_office(rng):
    sections = jobs.make_tree(rng, rng.choice([20, 40, 60]), 10)
    for room in [s for s in sections if "room" in s][::rng.choice([3, 4, 6, 10])]:
        room["damper"] = False

    # The rooms without dampers need a trunk's to take up most of the fan's pressure.
    sections[0]["damper"] = True
    required, pressure, reach = model.required_flows(sections)["fan"], rng.choice([200, 300, 400]), rng.choice([2, 3])
    return {"fan": [[0, pressure * reach / (reach - 1)], [reach * required, 0]], "tolerance_percent": 10, "sections": sections}


for seed in range(50):
    print(f"seed {seed}", flush=True)
    expect_dampers_set(draw_office(random.Random(seed)))
