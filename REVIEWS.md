# Reviews

## 2027-01-07, after fan speeds (d0f3f2b)
Two bugs were found. Neither prints a bad plan, or wrongly says that nothing fits.

### What was tried
- The 24 given cases, which all match.
- About 4,500 random jobs of up to three rooms, with fan speeds, joints and fixed sizes, against a separate solver that tries every combination. The speed, the exit code, the least metal and the airflows of the closest attempt agreed, but for one exit 3, on a job that misses by 0.01 of a point.
- 6,000 jobs of up to ten rooms, with level tables, no losses, no lengths and humped fan curves. None panicked or was slow. Each plan gave the same report once its sizes and settings were fixed.
- 2,000 small jobs with a fan curve that ends in a near-vertical drop.
- Mistakes in `fan_speeds`, repeated fields, names in other scripts, and files that are cut short, doubled, swapped, linked or piped.
- Offices of up to 1,000 rooms, with up to 81 speeds or 158 sizes, and 2,000 rooms on one corridor or straight off the fan.

### Bug 1: with a large catalog, an office of 100 rooms takes minutes to give up
**Input.** Run this in an empty folder, with test/ on `PYTHONPATH`. It writes 100 rooms with reducing joints, and a catalog of 158 sizes, most of them rectangles in steps of 50 or 100 mm. There are no `fan_speeds`.

```python
import json, random, jobs
jobs.RECTANGLES = [(w, h) for w in [*range(150, 501, 50), 600, 700, 800, 900, 1000, 1200, 1400, 1600]
                   for h in [*range(100, 501, 50), 600, 700, 800, 1000] if h <= w]
json.dump({"sizes": jobs.make_catalog(jobs.FINE_DAMPER)}, open("catalog.json", "w"))
json.dump({"fan": [[0, 500], [6664, 500], [6730.64, 0]], "tolerance_percent": 10, "joint": "reducing",
           "sections": jobs.make_tree(random.Random(1), 100, 10)}, open("network.json", "w"))
```

**Right answer.** A plan or a refusal within seconds. README.md says that a few hundred rooms take "about 12 if it ends up exiting with 3", and sets no limit on the catalog. A stock list of this size is ordinary.

**What it did.** It printed nothing for 137 s, and then "No plan was found". Without the joints that took 59 s, and with the tests' 23 sizes as well, 9 s. 300 rooms took 384 s. It doesn't take a steep fan: another job of 300 rooms, with an ordinary curve and a tolerance of 2%, took 104 s. Jobs of up to 300 rooms that got a plan from this catalog took about 2 s or less.

### Bug 2: with a constant-airflow fan, it says that the airflows don't settle when they do
**Input.** A table's airflows have to rise, so a fan that holds 345 L/s is typed as `"fan": [[0, 1000], [345, 1000], [345.01, 0]]`. Put that in examples/office.json, fix every size and setting as in README.md's first report, and use examples/catalog.json.

**Right answer.** A plan, with exit 0. The fan curve never rises and every loss does, so there's just one balance. A separate solver puts it at 345.009 L/s, with the rooms at 64.8, 132.8, 88.9 and 58.4 L/s. All are within 10%, and every limit is kept. With `345.1` in place of `345.01`, the program prints that plan, to within 0.1 L/s.

**What it did.** It exited with 3. That's allowed for a plan that the search misses, but here there's only one to try, the reason is false, and it blames a path that has nothing wrong with it:

    No plan was found that gives every room its air within 10%, though one may exist.
    The airflows don't settle with this fan and these tables.

    Furthest from balance: riser > east > e1
    In the closest attempt, it loses 76.21 Pa of the 1000.00 Pa that the fan provides at 345.0 L/s.

It happens with nothing fixed, too. Among random jobs of up to three rooms that have a plan, with fans of 300 to 1,000 Pa, it said this of 69 in 285 where the drop was 0.01 L/s wide, 232 in 287 at 0.001, and none in 293 at 0.1.

### For the owner to decide
These follow the ticket or README.md, but could hurt a user.
1. **A refusal can hide a near miss at a faster speed.** Fix the office's plan as above, with its own fan and a tolerance of 6%. It's refused with rooms at +6.9% and -6.3%. Add `"fan_speeds": [100, 90, 80]`, and the refusal is for 90%, with rooms at -15.8% and -13.3%. Nothing says that full speed misses by under a point, so you might redesign a job that nearly works. Should a refusal say so?
2. **Exit 3 doesn't say which speed is in doubt.** This bears on the question in NOTES.md. One job was shown at 41%, with a room at -33.5%, under "one may exist". Nothing fits at 41%. The doubt was at 50%, where the room is at +5.01% against 5%, and that speed isn't mentioned.
3. **Many speeds can take minutes.** 300 rooms that end in exit 3 took 37 s with every fifth speed from 20 to 100, and 193 s with all 81. README.md warns that each speed can take a whole run, but its only figures are 10 and 30 s.
4. **The search can miss a plan for a steep fan, even in a small office.** One of 15 rooms, whose fan drops from 500 Pa to none over 1% of its airflow, got exit 3. Yet the plan that the program drew for a level curve passed with that same fan, once it was fixed in the file.
