#!/usr/bin/env python3
"""Each of these networks has a plan, but a limit that its rooms share leaves them little play."""
import jobs
import judge

catalog = jobs.make_catalog(jobs.FINE_DAMPER)


def trunk(name, source, length, elbows=0, depth=10000, damper=False):
    return {
        "name": name, "from": source, "length": length, "bends": ["elbow"] * elbows,
        "max_speed": 6, "depth": depth, "damper": damper,
    }


def room(name, source, length, airflow, elbows=0):
    return {
        "name": name, "from": source, "length": length, "bends": ["elbow"] * elbows + ["outlet"],
        "max_speed": 4, "depth": 250, "damper": True, "room": f"Room {name}", "airflow": airflow,
    }


# This fan loses 7.5 Pa for each L/s over 265. There's a plan within 7%, which is within 10% too.
sections = [
    trunk("s0", "fan", 2, elbows=2),
    room("s1", "s0", 3, 53, elbows=1),
    trunk("s2", "s0", 6),
    room("s3", "s2", 6, 40, elbows=2),
    trunk("s4", "s2", 5, damper=True),
    room("s5", "s4", 5, 68),
    trunk("s6", "s4", 4, elbows=2),
    room("s7", "s6", 6, 38, elbows=1),
    trunk("s8", "s6", 8),
    room("s9", "s8", 6, 40, elbows=2),
    room("s10", "s8", 8, 26, elbows=2),
]
for tolerance in [7, 10]:
    fan = [[0, 1000], [185.5, 800], [265, 400], [318, 0]]
    judge.expect_sound_plan({"fan": fan, "tolerance_percent": tolerance, "sections": sections}, catalog)

# The largest riser that fits is at its speed limit, so the rooms can't average over their airflows.
sections = [trunk("riser", "fan", 6, depth=200)] + [room(f"r{i}", "riser", 2 + i, 60) for i in range(12)]
for shut_off in [90, 120, 210]:
    judge.expect_sound_plan({"fan": [[0, shut_off], [2160, 0]], "tolerance_percent": 10, "sections": sections}, catalog)
