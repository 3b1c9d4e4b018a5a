# ductsize

Picks stock duct sizes and damper settings for a tree of ducts, so that every room gets its airflow within the limits on air speed, ceiling depth and fan pressure. It favors the plan with the least sheet metal. When nothing fits, it names the limiting sections.

    stet build
    tmp/main examples/office.json examples/catalog.json

```
Every room gets its air, within 10%.

Section  Size       Damper  Airflow  Speed  Limit  Depth   Loss
         mm                     L/s    m/s    m/s     mm     Pa
riser    315 round  -         340.7   4.37   6.00    500  11.48
east     300x150    -         195.2   4.34   4.50    220  21.98
e1       160 round  3          64.1   3.19   3.50    250  47.78
e2       250 round  4         131.1   2.67   3.50    250  47.78
west     250 round  1         145.4   2.96   4.50    250  18.33
w1       200 round  4          87.7   2.79   3.00    250  51.43
w2       250x100    5          57.7   2.31   3.50    120  51.43

Room          Section  Needs   Gets  Off by  Path loss  Surplus
                         L/s    L/s                 Pa       Pa
Reception     e1        60.0   64.1   +6.9%      56.40    24.27
Open office   e2       140.0  131.1   -6.3%      55.24    25.43
Meeting room  w1        90.0   87.7   -2.5%      46.62    34.04
Kitchen       w2        55.0   57.7   +5.0%      40.66    40.01

Worst path: riser > east > e1
With its dampers open, it loses 56.40 Pa of the 80.67 Pa that the fan provides at 345.0 L/s.
With the dampers set, the fan runs at 340.7 L/s and 81.24 Pa.
Duct surface: 42.16 m2
```

**Airflow**, **Speed**, **Loss** and **Gets** are what the network really settles at, with the dampers set as shown and the fan on its curve. **Path loss** is from the fan to the room, at the required airflows and with the dampers open. **Surplus** is what the fan has left over for that path's dampers to absorb.

If the fan gives less pressure at some lower airflow than where it runs, it might stick at a dip, or not stay where it's said to run. The plan stands, with exit code 0, but it ends with a line like this:

    Warning: the fan may stall. It gives only 10.00 Pa at 40.0 L/s.

That's the row of the fan curve with the least pressure among those at a lower airflow, and the first on a tie. The rule is cautious, and may warn of a fan that would be fine. A curve that never rises gets no warning.

| Exit code | Meaning |
|-|-|
| 0 | It printed a plan. |
| 1 | Nothing fits. It names the sections that no size suits, or those after which the joints can't be kept, or those on the paths that lose too much, or those that are at fault in the closest attempt to balance the rooms. If that attempt's air doesn't settle, it names the path that's furthest from balance. |
| 2 | A file or the command line has a mistake. |
| 3 | It found no balanced plan, but couldn't rule one out. It names sections from the closest attempt, in the same way. |
| 4 | The output couldn't be written. |

## The files
Both are JSON. Airflows are in L/s, pressures in Pa, speeds in m/s, lengths in metres, and sizes and depths in whole millimetres. A *table* is a list of two or more `[airflow, pressure]` rows, in order of rising airflow. It's read along straight lines between its rows, and never beyond its ends, so let each one reach past the airflows that you expect.

A table may be as steep as you like. Type a constant-airflow fan as a near-vertical drop, such as `[[0, 1000], [345, 1000], [345.01, 0]]`. Airflows are worked out to a millionth of an L/s, and the pressure that the fan is said to run at is what the paths really lose.

**The network** (see examples/office.json)

| Field | |
|-|-|
| `fan` | A table of the pressure available at each total airflow. |
| `fan_speeds` | Optional. The speeds that the fan may run at, as whole percentages from 1 to 100, in any order. See "Fan speeds" below. |
| `tolerance_percent` | How far above or below its airflow a room may be. |
| `max_speed`, `depth` | Optional. The limits for sections that don't give their own. |
| `shape`, `joint` | Optional. For sections that don't give their own. Both default to `"any"`. |
| `sections` | A list in any order, with the fields below. |
| `name`, `from` | The section's name, and that of the section that feeds it, or `"fan"`. |
| `length` | Its straight length. |
| `bends` | Optional. A name from the catalog for each bend. Any other fitting, such as an outlet, can be listed as a bend. |
| `max_speed`, `depth` | Its speed limit, and the depth available above its ceiling. |
| `room`, `airflow` | The room that it ends in, and what that needs. Only for a section that feeds no others. |
| `damper` | Optional. Whether it has one. By default, just the sections that end in a room do. |
| `size` | Optional. Fixes its size, written as in the report: `"250 round"` or `"300x150"`. |
| `setting` | Optional. Fixes its damper's setting, by name. Path loss and Surplus are still with the damper open. |
| `shape` | Optional. `"round"`, `"rectangular"` or `"any"`. A section with a `size` ignores it. |
| `joint` | Optional. Compares it with the section that feeds it: `"same"` is the very same size, `"reducing"` is no larger in area, and `"any"` is free. A section from the fan ignores it. |

These sections keep an existing duct, carry its size along the corridor, and end in a round duct that's no larger, with its damper at setting 3:

```json
{"name": "hall1", "from": "fan", "length": 6, "size": "300x150"},
{"name": "hall2", "from": "hall1", "length": 6, "joint": "same"},
{"name": "a", "from": "hall2", "length": 4, "room": "Store", "airflow": 50, "shape": "round", "joint": "reducing", "setting": "3"}
```

To check a plan that you've drawn, fix every size and setting. If it's one that the program printed, you get the same report. If it has over 24 sections and doesn't balance, its faults are listed, but the exit code may be 3 and not 1.

To have the dampers set for ducts that you've drawn, fix just the sizes. With more than 10,000 combinations the search can still miss a plan, but that's rare. Of 987 plans with some undamped rooms, fixing the sizes lost 9. Eight had 300 rooms and one had 100, and none had a tolerance of 10%. It's likeliest in a large building whose rooms have next to no tolerance to spare.

**The catalog** (see examples/catalog.json, whose figures are only illustrations) has a list of `sizes`.

| Field | |
|-|-|
| `diameter`, or `width` and `height` | The size. Its diameter or height has to fit in the depth. |
| `friction` | A table of the loss in one metre. |
| `bends` | A table for each kind of bend, by name. |
| `damper` | A table for each setting, by name. |

## Fan speeds
With `fan_speeds`, `fan` is the curve at 100%, and only the listed speeds are used. At 70%, each row's airflow is multiplied by 0.7 and its pressure by 0.7 × 0.7, rounded to six decimal places, halves up. Give examples/office.json three speeds:

```json
"fan": [[0, 110], [200, 100], [350, 80], [450, 55], [550, 0]],
"fan_speeds": [100, 85, 70],
```

The fan is too weak at 70%, so the report begins:

    Fan speed: 85%
    Every room gets its air, within 10%.

- You get the plan at the slowest speed where one is found, even if a faster one needs less metal. Here it's 44.02 m2, against 42.16 at full speed.
- If none is found, you get the refusal and the exit code for the slowest speed that's strong enough: its curve covers the required airflow, and the easiest sizes don't lose too much. If no speed is, you get the refusal for the fastest.
- "Nothing fits" means at any of your speeds. If nothing fits at the speed that's named, but a faster one couldn't be ruled out, it says "No plan was found" and exits with 3.
- All that follows the first line goes by that speed's curve, including the stall warning and a refusal's attempts.

An empty list, a repeated speed, anything but a whole number from 1 to 100, and a speed that rounds two rows to the same airflow are mistakes. A file without `fan_speeds` gets no line about the speed.

Speeds are tried from the slowest up, and each can take as long as a run of its own. Most that have no plan are ruled out far sooner: with all 100 speeds listed, 2,000 rooms took about 10 seconds to get a plan, and 30 to be refused.

## How it searches
It drafts the whole tree at once by dynamic programming over the pressure at each junction, works out the airflows that the draft would really have, and drafts again where they're wrong. A network of up to 24 sections is then searched exhaustively, for up to about a second. If that finishes, as it usually does for a few rooms, no plan has less metal. Otherwise the plan is sound, but may not be the very smallest. If the question is still open, a network of up to 1,000 sections is drafted afresh from other airflows within the tolerance. Last, it keeps the closest attempt's sizes, and spends up to a few seconds on ways to set their dampers, at each pressure and airflow that could reach each junction. It only says that nothing fits if bounds on the pressures rule out every plan, or if the exhaustive search finishes and refutes each one that's left.

A few hundred rooms take up to a few seconds, or about 12 if a plan is hard to find or it ends up exiting with 3, and 4,000 took under a minute. A large catalog makes each draft slower, so it makes fewer of them, and takes about as long. With 158 sizes and reducing joints:

| Rooms | A plan that's easy to find | A hard one, or exit 3 |
|-|-|-|
| 100 | under a second | 9 s |
| 300 | 2 s | 11 to 14 s |
| 2,000 | 12 s, and 2.5 GB | 40 s, and 2.5 GB |

## The closest attempt
An *attempt* has a size and setting for each section that keep all that's asked for, and every limit at the required airflows, the fan's included. Its *miss* is worked out once its air settles. For each section, take how far its airflow is outside what its speed limit, its tables and, for a room, the tolerance allow, as a percentage of its required airflow. Do the same for the fan and the ends of its curve, and add these up. The closest attempt has the least miss, and then the least metal. One that settles is closer than one that doesn't.

**If a job has at most 10,000 combinations** of usable sizes and settings, they're all tried before it's refused, and the closest of all is shown. That usually takes well under a second. All 10,000 took 3 seconds with 100 rooms and 45 with 2,000, however steep the fan curve. It can take minutes if many rooms have near-vertical loss tables. For a larger job, it spends up to about half a second improving on the closest draft, so a closer attempt may exist. `size`, `setting` and `shape` narrow the count, and joints don't. If an attempt turns out to be a plan, the plan is printed.

## What's proved, and what's only tested
**Checked on every run.** A plan is only printed after it passes a check, and the check is proved to pass exactly the plans in which:
- every size and setting is in the catalog, and their tables cover the required and the settled airflows
- every size, setting, shape and joint that's asked for is kept
- no duct is deeper than its ceiling allows, or over its speed limit at either airflow
- no path loses more than the fan provides, at the required airflows and with its dampers open
- the fan's pressure and each section's loss are what their tables give, within a millionth of an L/s of the settled airflow
- no air is lost at a junction, every room's path uses up the fan's pressure to within 0.01 Pa, and every room's airflow is within tolerance.

The check shows that the air could balance as reported. If the fan curve rises anywhere, it doesn't show that the fan would get there from rest, or stay there. That's what the stall warning is for.

Reading a network also checks that there's a section, and that each one either ends in a room or feeds others.

**Proved.**
- The required airflow of each trunk, and of the fan, is the sum of the rooms beyond it, each counted once.
- The check reads a table on the line between its rows, and never beyond its ends. A section's loss is the sum of its duct's, its bends' and its damper's, and never falls as the airflow rises.
- The stall warning is made exactly when the fan gives less than the plan's pressure at some lower airflow, whether at a row or between rows. The row that's chosen is the first with the least pressure.
- When it says that no size suits a section, that the joints can't be kept, that the fan curve doesn't cover the airflow, or that paths lose more than the fan provides, no plan could pass the check.
- When it says that no sizes and settings give every room its air, no plan could pass the check with every room's path balanced to within 0.001 Pa. That's for any network, shapes, tables and fan curve. A near miss that only balances to within the check's 0.01 Pa may be refused.
- In a job of up to 10,000 combinations, the sizes and settings that are chosen to be shown are an attempt, and no attempt is closer. That goes by the airflows, the miss and the metal as the program works them out, which is only tested.
- Whenever there's no plan, at least one section is chosen to be named. They're exactly:
  - those that no size suits, or
  - those that the joints leave no possible size, though all that they feed have one, or
  - those that come from the fan, if its curve doesn't cover the required airflow, or
  - the rooms whose paths lose too much in the easiest sizes that keep the joints, and the sections on those paths, or
  - those that have a fault at the airflows worked out for the closest attempt, each with a fault that it really has there, or
  - if that attempt has no such fault or didn't settle, a room whose path is furthest from balance at the required airflows. The report says "The airflows don't settle" in both cases.

**Proved of fan speeds.** The rules above are about the speed that's named, so another speed may have a much closer attempt.
- A speed's curve is scaled and rounded as described.
- A plan names one of your speeds. It's checked with that speed's curve, and its report is written from that curve.
- No plan that the search finds is passed over, for a faster speed or for a refusal. A slower speed may still have a plan that the search misses.
- A refusal only passes over slower speeds that aren't strong enough. If its own speed isn't strong enough either, it's your fastest.
- If it says that nothing fits, none of your speeds has a plan that passes the check and balances to within 0.001 Pa.

The proofs are about the numbers once they're read, and about runs that finish without a crash. They don't look inside the text of a report. They and the check work in whole millionths.

**Only tested.**
- Working out the areas that a reducing joint compares, and matching a size or a setting to what's asked for.
- That fixing all of a plan's sizes and settings gives the same report, at the same speed, and that offices of 100 rooms, and one of 2,000, get plans that keep their joints.
- The mistakes in `fan_speeds`, and that a refusal's text and exit code are those for the speed that it names. For up to three rooms, the speed is compared with a model that tries every plan at every speed. For up to 2,000, the answer is compared with the one for a retyped curve.
- Reading the files, and the text of the reports. That includes ending a plan with its warning, the worst path, the path to the room that's furthest from balance, and the reasons given beside a limiting section. For up to 200 rooms, the sections that a refusal prints are compared with a separate reckoning.
- The airflows, the miss and the metal that are worked out for an attempt that fails, and that no combination is counted twice. Refusals for up to three rooms are compared with a model that works out every attempt's miss by itself.
- That the attempt shown for a larger job is a close one. In any attempt, a room can be at fault because of a choice that was made elsewhere.
- That the air settles wherever it reaches a balance, and that there's then a plan or a fault to show. That's tried with fan curves that drop in as little as a millionth of an L/s, for up to 2,000 rooms, and with loss tables as steep, for up to 20. For up to three rooms on such a fan, the answer is compared with a model that tries every plan.
- That it takes the balance that's reached from the required airflows, where a fan curve allows several. For up to three rooms, with fan curves drawn close to their losses, it's compared with a model that visits every row. In a large building whose loss tables level off at many rows, it could pass over a balance where the fan curve is rising.
- That fixing just a plan's sizes still gets a plan, in 50 offices of up to 60 rooms, some without dampers.
- That an answer comes in time with up to 482 sizes or 70 settings. The test allows a minute.
- That it finds a plan when there is one, that the plan is small, and that a small network gets a definite answer and not exit code 3. Networks of up to three rooms are compared with a model that tries every plan. Networks of up to five are built around a known plan, with rectangular sizes, tables that start and end near the airflows, and humped fan curves. Plainer ones of up to 2,000 rooms are built the same way, and judged by a separate solver. So are ones of up to 40 rooms with a trunk at its speed limit, or a fan curve that's steep or ends near the airflow. It can still miss a plan and exit with 3, above all when many trunks are at their speed limits or the fan curve is very steep.
