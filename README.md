# ductsize

ductsize is a terminal tool for ventilation designers. You describe a tree of ducts that runs from one fan to many rooms, and give it a catalog of stock sizes. It picks a size for every duct and a setting for every damper, so that each room gets its air within your limits on air speed, ceiling depth and fan pressure. It favors the plan with the least sheet metal. When nothing fits, it names the sections that are the limit.

## Sizing a network
From this folder, build the program and run it on the example office:

    stet build
    tmp/main examples/office.json examples/catalog.json

```
Every room gets its air, within 10%.

Section  Size       Damper  Airflow  Speed  Limit  Depth   Loss
         mm                     L/s    m/s    m/s     mm     Pa
riser    315 round  -         340.7   4.37   6.00    500  11.48
east     300x150    -         195.2   4.34   4.50    220  21.98
e1       160 round  3          64.1   3.19   3.50    250  47.78
e2       250 round  4         131.1   2.67   3.50    250  47.78
west     250 round  1         145.4   2.96   4.50    250  18.33
w1       200 round  4          87.7   2.79   3.00    250  51.43
w2       250x100    5          57.7   2.31   3.50    120  51.43

Room          Section  Needs   Gets  Off by  Path loss  Surplus
                         L/s    L/s                 Pa       Pa
Reception     e1        60.0   64.1   +6.9%      56.40    24.27
Open office   e2       140.0  131.1   -6.3%      55.24    25.43
Meeting room  w1        90.0   87.7   -2.5%      46.62    34.04
Kitchen       w2        55.0   57.7   +5.0%      40.66    40.01

Worst path: riser > east > e1
With its dampers open, it loses 56.40 Pa of the 80.67 Pa that the fan provides at 345.0 L/s.
With the dampers set, the fan runs at 340.7 L/s and 81.24 Pa.
Duct surface: 42.16 m2
```

**Airflow**, **Speed**, **Loss** and **Gets** are what the network really settles at, with the dampers set as shown. **Path loss** is from the fan to the room, at the required airflows and with the dampers open. **Surplus** is what the fan has left over for that path's dampers to absorb.

If the fan gives less pressure at some lower airflow than where it runs, the plan ends with a warning that the fan may stall. The plan still stands.

| Exit code | Meaning |
|-|-|
| 0 | It printed a plan. |
| 1 | Nothing fits, and it names the limiting sections. If the rooms can't be balanced, those are from the attempt that came closest. |
| 2 | A file or the command line has a mistake. |
| 3 | It found no plan, but couldn't rule one out. It names sections from the closest attempt. |
| 4 | The output couldn't be written. |

## The files
Both files are JSON. Airflows are in L/s, pressures in Pa, speeds in m/s, lengths in metres, and sizes and depths in whole millimetres. A *table* is a list of two or more `[airflow, pressure]` rows, in order of rising airflow. It's read along straight lines between its rows and never beyond its ends, so let it reach past the airflows that you expect. It may be as steep as you like, so type a constant-airflow fan as `[[0, 1000], [345, 1000], [345.01, 0]]`.

**The network** has these fields, as in examples/office.json.

| Field | |
|-|-|
| `fan` | A table of the pressure available at each total airflow. |
| `fan_speeds` | Optional. The speeds that the fan may run at, as whole percentages from 1 to 100, in any order. |
| `tolerance_percent` | How far above or below its airflow a room may be. |
| `max_speed`, `depth` | Optional. The limits for sections that don't give their own. |
| `shape`, `joint` | Optional. For sections that don't give their own. Both default to `"any"`. |
| `sections` | A list in any order, with the fields below. |
| `name`, `from` | The section's name, and that of the section that feeds it, or `"fan"`. |
| `length` | Its straight length. |
| `bends` | Optional. A name from the catalog for each bend. Any other fitting, such as an outlet, can be listed as a bend. |
| `max_speed`, `depth` | Its speed limit, and the depth available above its ceiling. |
| `room`, `airflow` | The room that it ends in, and what that needs. Only for a section that feeds no others. |
| `damper` | Optional. Whether it has one. By default, just the sections that end in a room do. |
| `size` | Optional. Fixes its size, written as in the report: `"250 round"` or `"300x150"`. |
| `setting` | Optional. Fixes its damper's setting, by name. Path loss and Surplus are still with the damper open. |
| `shape` | Optional. `"round"`, `"rectangular"` or `"any"`. A section with a `size` ignores it. |
| `joint` | Optional. Compares it with the section that feeds it: `"same"` is the very same size, `"reducing"` is no larger in area, and `"any"` is free. A section from the fan ignores it. |

To have the dampers set for ducts that you've drawn, fix every `size`. To check a whole plan, fix every `setting` too.

With `fan_speeds`, `fan` is the curve at 100%. At 70%, its airflows are multiplied by 0.7 and its pressures by 0.7 × 0.7. You get the plan at the slowest of your speeds where one is found, even if a faster one needs less metal. The report then gains a first line that names the speed. If you add `"fan_speeds": [100, 85, 70]` to the example office, that line is `Fan speed: 85%`.

**The catalog** has a list of `sizes`, each with these fields. The figures in examples/catalog.json are only illustrations.

| Field | |
|-|-|
| `diameter`, or `width` and `height` | The size. Its diameter or height has to fit in the depth. |
| `friction` | A table of the loss in one metre. |
| `bends` | A table for each kind of bend, by name. |
| `damper` | A table for each setting, by name. |

NOTES.md has the finer rules, such as what makes one attempt closer than another.

## How long it takes
A few hundred rooms take up to a few seconds, or about 12 if a plan is hard to find or it exits with 3. A building of 4,000 rooms took under a minute. These times are for a catalog of 158 sizes, with reducing joints:

| Rooms | A plan that's easy to find | A hard one, or exit 3 |
|-|-|-|
| 100 | under a second | 9 s |
| 300 | 2 s | 11 to 14 s |
| 2,000 | 12 s, and 2.5 GB | 40 s, and 2.5 GB |

If a job has at most 10,000 combinations of sizes and settings, they're all tried before it's refused. That usually takes well under a second, but trying all 10,000 took 3 seconds with 100 rooms and 45 with 2,000. With all 100 fan speeds listed, 2,000 rooms took about 10 seconds to get a plan, and 30 to be refused.

## Known limits
- **It can miss a plan, and exit with 3.** That's likeliest when many trunks are at their speed limits or the fan curve is very steep. It has happened with just 15 rooms, whose fan dropped from 500 Pa to none over 1% of its airflow.
- **Fixing only the sizes can lose a plan,** if there are over 10,000 combinations. That happened to 9 of 987 plans with some undamped rooms. All nine had 100 rooms or more, and a tolerance under 10%.
- **A large job may not get the best answer.** A network of up to 24 sections is searched in full for about a second, which is usually enough for a few rooms. Otherwise a plan may not have the least metal, and even a fully fixed plan that doesn't balance may exit with 3 and not 1. With over 10,000 combinations, there may be a closer attempt than the one that's shown.
- **A refusal can hide a near miss at a faster speed.** It's for the slowest speed that's strong enough. One showed a room at -15.8% for 90% speed, though full speed missed the tolerance by under a point.
- **Exit code 3 doesn't say which speed is in doubt.** Nothing may fit at the speed that's named, while a faster one couldn't be ruled out.
- **Some refusals don't show their reason.** A fan curve that ends at 344.96 L/s is said to cover up to 345.0 L/s, and yet not to supply 345.0. A duct that's a hair over its speed limit is listed without its speed. If the catalog has no size of the shape that you ask for, you're told that none is shallow enough or slow enough.
- **Some jobs take minutes.** Each fan speed can take as long as a run of its own, so 300 rooms that ended in exit code 3 took 37 s with 17 speeds, and 193 s with 81. Trying 10,000 combinations is also slow if many rooms have near-vertical loss tables.
- **A rising fan curve leaves some doubt.** Nothing shows that the fan would reach its balance from rest, or stay there. The stall warning is cautious, and may warn of a fan that would be fine. In a large building whose loss tables level off at many rows, the program could pass over the first balance.

## What's proved, and what's only tested
**Every plan is checked before it's printed.** The check is proved to pass exactly the plans in which:
- every size and setting is in the catalog, and their tables cover the required and the settled airflows
- every size, setting, shape and joint that you ask for is kept
- no duct is deeper than its ceiling allows, or over its speed limit at either airflow
- no path loses more than the fan provides, at the required airflows and with its dampers open
- the fan's pressure and each section's loss are what their tables give, within a millionth of an L/s of the settled airflow
- no air is lost at a junction, every room's path uses up the fan's pressure to within 0.01 Pa, and every room's airflow is within tolerance.

**These are proved** of the numbers once they're read, in any run that finishes without a crash:
- Each trunk's required airflow is the sum of the rooms beyond it. The check reads a table on the line between its rows, and a section's loss is the sum of its duct's, its bends' and its damper's.
- When it says that nothing fits, none of your fan speeds has a plan that passes the check and balances to within 0.001 Pa. A near miss that only balances to within 0.01 Pa may be refused.
- Whenever there's no plan, it chooses at least one section to name, and just those that are at fault. If the closest attempt has no fault or doesn't settle, it chooses the room whose path is furthest from balance.
- In a job of up to 10,000 combinations, no attempt at the named speed is closer than the one that's shown, going by the airflows and the metal as the program works them out.
- The stall warning is made exactly when the fan gives less than the plan's pressure at some lower airflow.
- With `fan_speeds`, a plan is checked and reported with the scaled curve of the speed that it names. No plan that the search finds is passed over, and a refusal only passes over slower speeds that aren't strong enough.

**These are only tested:**
- The files are read correctly, and a report's text says what was worked out, including the worst path and the reasons beside a limiting section.
- Areas are compared correctly for a reducing joint, and a size or a setting is matched to what you ask for.
- It finds a plan when there is one, that plan is small, and a small network gets a definite answer. Networks of up to three rooms are compared with a model that tries every plan at every speed. Ones of up to 2,000 rooms are built around a known plan, and judged by a separate solver.
- The air settles at the first balance that it reaches from the required airflows, however steep the tables. An attempt's airflows, its metal and how far it misses are worked out correctly.
- Fixing all of a plan's sizes and settings gives the same report, and fixing just its sizes still gets a plan in offices of up to 60 rooms.
- An answer comes within a minute with up to 482 sizes or 70 settings.

To run the proofs and the tests, use `stet prove` and `stet test --scripts`.
