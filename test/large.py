#!/usr/bin/env python3
"""A building far larger than one fan would serve: 2,000 rooms and 3,999 sections."""
import jobs
import judge

catalog = jobs.make_catalog(jobs.FINE_DAMPER)
judge.expect_sound_plan(jobs.plant(1, 2000, 10, 10, catalog), catalog)

# One corridor of 500 rooms, where rounding errors have the longest paths to add up along.
judge.expect_sound_plan(jobs.plant(1, 500, 500, 10, catalog), catalog)
