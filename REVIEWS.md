# Reviews
Bugs 1 to 4 and point 5 have since been fixed. The other points stand.

## 2027-01-07, after fan speeds (d0f3f2b)
Two bugs were found. Neither prints a bad plan, or wrongly says that nothing fits.

### What was tried
- The 24 given cases, which all match.
- About 4,500 random jobs of up to three rooms, with fan speeds, joints and fixed sizes, against a separate solver that tries every combination. The speed, the exit code, the least metal and the airflows of the closest attempt agreed, but for one exit 3, on a job that misses by 0.01 of a point.
- 6,000 jobs of up to ten rooms, with level tables, no losses, no lengths and humped fan curves. None panicked or was slow. Each plan gave the same report once its sizes and settings were fixed.
- 2,000 small jobs with a fan curve that ends in a near-vertical drop.
- Mistakes in `fan_speeds`, repeated fields, names in other scripts, and files that are cut short, doubled, swapped, linked or piped.
- Offices of up to 1,000 rooms, with up to 81 speeds or 158 sizes, and 2,000 rooms on one corridor or straight off the fan.

### Bug 1: with a large catalog, an office of 100 rooms takes minutes to give up
**Input.** Run this in an empty folder, with test/ on `PYTHONPATH`. It writes 100 rooms with reducing joints, and a catalog of 158 sizes, most of them rectangles in steps of 50 or 100 mm. There are no `fan_speeds`.

```python
import json, random, jobs
jobs.RECTANGLES = [(w, h) for w in [*range(150, 501, 50), 600, 700, 800, 900, 1000, 1200, 1400, 1600]
                   for h in [*range(100, 501, 50), 600, 700, 800, 1000] if h <= w]
json.dump({"sizes": jobs.make_catalog(jobs.FINE_DAMPER)}, open("catalog.json", "w"))
json.dump({"fan": [[0, 500], [6664, 500], [6730.64, 0]], "tolerance_percent": 10, "joint": "reducing",
           "sections": jobs.make_tree(random.Random(1), 100, 10)}, open("network.json", "w"))
```

**Right answer.** A plan or a refusal within seconds. README.md says that a few hundred rooms take "about 12 if it ends up exiting with 3", and sets no limit on the catalog. A stock list of this size is ordinary.

**What it did.** It printed nothing for 137 s, and then "No plan was found". Without the joints that took 59 s, and with the tests' 23 sizes as well, 9 s. 300 rooms took 384 s. It doesn't take a steep fan: another job of 300 rooms, with an ordinary curve and a tolerance of 2%, took 104 s. Jobs of up to 300 rooms that got a plan from this catalog took about 2 s or less.

### Bug 2: with a constant-airflow fan, it says that the airflows don't settle when they do
**Input.** A table's airflows have to rise, so a fan that holds 345 L/s is typed as `"fan": [[0, 1000], [345, 1000], [345.01, 0]]`. Put that in examples/office.json, fix every size and setting as in README.md's first report, and use examples/catalog.json.

**Right answer.** A plan, with exit 0. The fan curve never rises and every loss does, so there's just one balance. A separate solver puts it at 345.009 L/s, with the rooms at 64.8, 132.8, 88.9 and 58.4 L/s. All are within 10%, and every limit is kept. With `345.1` in place of `345.01`, the program prints that plan, to within 0.1 L/s.

**What it did.** It exited with 3. That's allowed for a plan that the search misses, but here there's only one to try, the reason is false, and it blames a path that has nothing wrong with it:

    No plan was found that gives every room its air within 10%, though one may exist.
    The airflows don't settle with this fan and these tables.

    Furthest from balance: riser > east > e1
    In the closest attempt, it loses 76.21 Pa of the 1000.00 Pa that the fan provides at 345.0 L/s.

It happens with nothing fixed, too. Among random jobs of up to three rooms that have a plan, with fans of 300 to 1,000 Pa, it said this of 69 in 285 where the drop was 0.01 L/s wide, 232 in 287 at 0.001, and none in 293 at 0.1.

### For the owner to decide
These follow the ticket or README.md, but could hurt a user.
1. **A refusal can hide a near miss at a faster speed.** Fix the office's plan as above, with its own fan and a tolerance of 6%. It's refused with rooms at +6.9% and -6.3%. Add `"fan_speeds": [100, 90, 80]`, and the refusal is for 90%, with rooms at -15.8% and -13.3%. Nothing says that full speed misses by under a point, so you might redesign a job that nearly works. Should a refusal say so?
2. **Exit 3 doesn't say which speed is in doubt.** This bears on the question in NOTES.md. One job was shown at 41%, with a room at -33.5%, under "one may exist". Nothing fits at 41%. The doubt was at 50%, where the room is at +5.01% against 5%, and that speed isn't mentioned.
3. **Many speeds can take minutes.** 300 rooms that end in exit 3 took 37 s with every fifth speed from 20 to 100, and 193 s with all 81. README.md warns that each speed can take a whole run, but its only figures are 10 and 30 s.
4. **The search can miss a plan for a steep fan, even in a small office.** One of 15 rooms, whose fan drops from 500 Pa to none over 1% of its airflow, got exit 3. Yet the plan that the program drew for a level curve passed with that same fan, once it was fixed in the file.

## 2027-01-07, a second look (2a0580b)
Two more bugs were found, and both need an unusual fan curve. The code hasn't changed, so the two above are still open. No bad plan, false "Nothing fits" or panic was seen.

### What was tried
- About 2,500 jobs of up to 600 rooms, with tables as a maker might print them: rounded to whole pascals, starting above zero, or with hundreds of rows. Some had outlets with a fixed loss, or constant-flow regulators as dampers. None said that the airflows don't settle, and the slowest took 44 s.
- Fan curves of 1,000 noisy rows, dampers with 71 settings, and 2,000 jobs with numbers at the ends of their ranges.
- About 500 jobs run again with tighter limits, which never turned an exit 3 into a plan. 412 plans were run again with some of their sizes or settings fixed, and 174 with one room made hard to balance.
- 9,000 jobs with dips in the fan curve, against a separate solver that takes the nearest balance. Of about 5,900 plans, 76 were at another balance. In 69, some rooms begin with too much pressure and some with too little, so the air could go either way, and each had the stall warning. The other seven were within 0.5 Pa of tipping the other way.
- Rooms without dampers, a duct or a room exactly at its limit, repeated names in the catalog, Windows text files, and 40 buildings of 520 to 1,500 rooms.

### Bug 3: with a constant-airflow fan, choosing four dampers takes seven minutes, and misses the plan
**Input.** Run this in an empty folder, with test/ on `PYTHONPATH` and the built program in `PROGRAM`. It fixes a plan for 100 rooms, but for four settings, which leaves 10,000 combinations. The fan holds the required 6,664 L/s.

```python
import json, random, jobs
sections = jobs.make_tree(random.Random(1), 100, 10)
network = {"fan": [[0, 200], [13328, 200]], "tolerance_percent": 10, "sections": sections}
_, sizes, settings = jobs.expect_sound_plan(network, jobs.make_catalog(jobs.FINE_DAMPER))
for section in sections:
    section["size"] = jobs.label(sizes[section["name"]])
    if section["damper"]: section["setting"] = settings[section["name"]]
for section in [s for s in sections if "room" in s][:4]: del section["setting"]
network["fan"] = [[0, 1000], [6664, 1000], [6664.001, 0]]
json.dump(network, open("network.json", "w"))
```

**Right answer.** A plan, within seconds. With `6665` in place of `6664.001`, the program prints one in 3 s. A separate solver shows that the same plan keeps every limit with this fan, and that its worst room is 9.1% out.

**What it did.** It printed nothing for 427 s, and exited with 3. Its "closest attempt" has rooms at -13.3% and -15.5%, and three trunks over their speed limits, which rule 7 in NOTES.md rules out. 300 rooms, with a drop 0.01 L/s wide, took 942 s on a busy machine. README.md only says that this search "can take as long or longer" than 7 s.

Bug 2 also reaches further than was thought, since a larger building needs a less steep fan. Sound plans were fixed in full, and given a fan that drops 1,000 Pa through the point where they run. These were told that the airflows don't settle:

| Width of the drop | 100 rooms | 300 rooms | 1,000 rooms |
|-|-|-|-|
| 0.1 L/s | 10 of 18 | 13 of 17 | 30 of 31 |
| 1 L/s | none | 1 of 17 | 9 of 31 |
| 10 L/s | none | none | none |

### Bug 4: it says that the airflows don't settle where the fan curve rises almost as fast as the losses
**Input.** The network, and then the catalog:

```json
{"fan": [[0, 60], [80, 80.25], [120, 119.85], [200, 0]], "tolerance_percent": 10, "max_speed": 5, "depth": 300,
 "sections": [{"name": "a", "from": "fan", "length": 1, "room": "A", "airflow": 100}]}
```
```json
{"sizes": [{"diameter": 200, "friction": [[0, 0], [200, 200]], "damper": {"open": [[0, 0], [200, 0]]}}]}
```

**Right answer.** A plan with the stall warning, and exit 0. The fan gives more than the duct loses at every airflow under 105 L/s, and less at every one over it. So there's one balance, the air gets there from anywhere, and the room is at +5%.

**What it did.** It exited with 3, and said "The airflows don't settle with this fan and these tables." This is rare. It came up in 7 of 4,000 jobs whose fan curves were drawn close to their losses, and in none of 5,000 with a plain dip in the example office's curve.

### For the owner to decide
These follow the tickets or README.md, but could hurt a user.

5. **Fixing just a plan's sizes can lose the plan.** This is what you'd do to have the dampers set for ducts that you've drawn. Take `jobs.make_tree(random.Random(31), 20, 10)`, with no damper in every fourth room from the first, the fine dampers' catalog, a tolerance of 10% and the fan `[[0, 450], [3294, 0]]`. It gets a plan. Fix that plan's sizes, and it exits with 3 and blames five rooms, one at -15.3%. That happened to 10 of 56 such plans, with fans of 300 or 400 Pa. With a damper in every room, it happened to none of 153.
6. **Some refusals don't show their reason.** End the example office's fan curve at 344.96 L/s, and it says that the fan "has to supply 345.0 L/s", but only covers "0.0 L/s to 345.0 L/s". A duct that's a hair "over its speed limit" can be listed as needing 100.0 L/s and getting 100.0, with no speed shown. Ask for a rectangular duct from a catalog of round ones, and it says "No size is shallow enough. No size is slow enough.", and not that there are none.
7. **A large catalog with joints takes a lot of memory.** With bug 1's catalog and reducing joints, 2,000 rooms got a plan in 70 s on a busy machine, and took 2.5 GB. README.md says nothing of memory.
