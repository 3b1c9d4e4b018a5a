#!/usr/bin/env python3
"""Each of these networks has a plan, but a limit that its rooms share leaves them little play."""
import jobs

catalog = jobs.make_catalog(jobs.FINE_DAMPER)


def trunk(name, source, length, elbows=0, depth=10000, damper=False):
    return {
        "name": name, "from": source, "length": length, "bends": ["elbow"] * elbows,
        "max_speed": 6, "depth": depth, "damper": damper,
    }


def room(name, source, length, airflow, elbows=0):
    return {
        "name": name, "from": source, "length": length, "bends": ["elbow"] * elbows + ["outlet"],
        "max_speed": 4, "depth": 250, "damper": True, "room": f"Room {name}", "airflow": airflow,
    }


# The largest riser that fits is at its speed limit, so the rooms can't average over their airflows.
sections = [trunk("riser", "fan", 6, depth=200)] + [room(f"r{i}", "riser", 2 + i, 60) for i in range(12)]
for shut_off in [90, 120, 210]:
    jobs.expect_sound_plan({"fan": [[0, shut_off], [2160, 0]], "tolerance_percent": 10, "sections": sections}, catalog)
