#!/usr/bin/env python3
"""Each of these offices has a plan that keeps its joints. The program has to find one, and accept it back."""
import itertools

import jobs
import judge
import model
import program


def reducing(sections, sizes):
    for section in reversed(sections):
        section["joint"] = "reducing"
        if section["from"] != "fan":
            sizes[section["from"]] = max(sizes[section["from"]], sizes[section["name"]], key=model.area)


def even_corridors(sections, sizes):
    """A corridor keeps its size for as long as rooms come off it."""
    reducing(sections, sizes)
    corridors = {s["from"] for s in sections if "room" in s}
    for section in sections:
        section["joint"] = "same" if "room" not in section and section["from"] in corridors else "any"
        if section["joint"] == "same":
            sizes[section["name"]] = sizes[section["from"]]


def refit(sections, sizes):
    """Some ducts are already there, some have a shape, and every joint has a rule."""
    even_corridors(sections, sizes)
    for index, section in enumerate(sections):
        size = sizes[section["name"]]
        if section["joint"] == "any":
            section["joint"] = "reducing"
        if index % 7 == 0:
            section["size"] = model.label(size)
        elif index % 3 == 0:
            section["shape"] = "round" if "diameter" in size else "rectangular"


def expect_plan_accepted_back(network, catalog):
    report, sizes, settings = judge.expect_sound_plan(network, catalog)
    jobs.fix(network, sizes, settings)
    assert program.run(network, catalog).stdout == report


catalogs = [jobs.make_catalog(damper) for damper in [jobs.FINE_DAMPER, jobs.COARSE_DAMPER]]
shapes = [(20, 5), (100, 10), (100, 25)]
for redraw in [reducing, even_corridors, refit]:
    for seed, (catalog, (rooms, corridor), tolerance) in enumerate(itertools.product(catalogs, shapes, [5, 10])):
        print(f"seed {seed}: {rooms} rooms, within {tolerance}%, {redraw.__name__}", flush=True)
        expect_plan_accepted_back(jobs.plant(seed, rooms, corridor, tolerance, catalog, redraw=redraw), catalog)

# A junction with a joint has costs for every size, so try a building as large as large.py's.
print("2000 rooms, refit", flush=True)
expect_plan_accepted_back(jobs.plant(1, 2000, 10, 10, catalogs[0], redraw=refit), catalogs[0])
