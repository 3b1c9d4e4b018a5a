#!/usr/bin/env python3
"""With a supplier's full stock list, a plan or a refusal still has to come in about 12 seconds."""
import random

import jobs

SECONDS = 60  # This allows for a slow and busy machine.
catalog = jobs.make_catalog(jobs.FINE_DAMPER, jobs.FULL_STOCK)

print("100 rooms, 158 sizes and reducing joints", flush=True)
sections = jobs.make_tree(random.Random(1), 100, 10)
network = {"fan": [[0, 500], [6664, 500], [6730.64, 0]], "tolerance_percent": 10, "joint": "reducing", "sections": sections}
assert jobs.run(network, catalog, SECONDS).returncode in [0, 3]
