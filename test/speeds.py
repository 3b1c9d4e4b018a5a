#!/usr/bin/env python3
"""A file with fan speeds has to get the answer that it would with the curve retyped for the speed that's named."""
import re
from decimal import ROUND_HALF_UP, Decimal

import jobs
import judge
import program

catalog = jobs.make_catalog(jobs.FINE_DAMPER)
EVERY_SPEED = list(range(100, 0, -1))


def retyped(network, speed):
    def times(value, factor):
        return float((Decimal(str(value)) * factor).quantize(Decimal("0.000001"), ROUND_HALF_UP))

    share = Decimal(speed) / 100
    return {**network, "fan": [[times(flow, share), times(pressure, share * share)] for flow, pressure in network["fan"]]}


def plant_at_70(seed, rooms):
    network = jobs.plant(seed, rooms, 10, 10, catalog)
    return {**network, "fan": [[round(flow / 0.7, 6), round(pressure / 0.49, 6)] for flow, pressure in network["fan"]]}


def named_speed(network, speeds, code):
    first, rest = program.expect_exit(code, {**network, "fan_speeds": speeds}, catalog).split("\n", 1)
    speed = int(re.fullmatch(r"Fan speed: (\d+)%", first)[1])
    alone = program.run(retyped(network, speed), catalog)
    assert speed in speeds and (alone.returncode, alone.stdout) == (code, rest)
    return speed


def expect_slowest_plan(network, speeds):
    speed = named_speed(network, speeds, 0)
    judge.expect_sound_plan(retyped(network, speed), catalog)
    assert speed <= 70
    for slower in (each for each in speeds if each < speed):
        assert program.run(retyped(network, slower), catalog).returncode in [1, 3]


def expect_slowest_strong_refusal(network, speeds):
    jobs.flood_a_room(network)
    speed = named_speed(network, speeds, 1)
    assert program.run(retyped(network, speed), catalog).stdout.startswith("Nothing fits: no sizes and settings")
    for slower in (each for each in speeds if each < speed):
        assert program.run(retyped(network, slower), catalog).stdout.startswith("Nothing fits: the fan")


for seed, (rooms, speeds) in enumerate([(6, [100, 85, 70, 40]), (40, EVERY_SPEED), (200, EVERY_SPEED)]):
    for expect in [expect_slowest_plan, expect_slowest_strong_refusal]:
        print(f"seed {seed}: {rooms} rooms, {expect.__name__}", flush=True)
        expect(plant_at_70(seed, rooms), speeds)

print("2000 rooms, at every speed", flush=True)
assert named_speed(plant_at_70(1, 2000), EVERY_SPEED, 0) <= 70
