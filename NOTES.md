# Notes

## Open questions about the spec
None.

## Rules that must always hold
1. No duct is deeper than the space above its ceiling.
2. Air never moves through a duct faster than its limit, at the required airflow or at the one that it really gets.
3. The path that loses the most pressure loses no more than the fan provides.
4. With the dampers set as reported, every room gets its air, within tolerance, once the fan and all the branches have settled.
5. Every size and setting is from my catalog, and no loss is guessed from beyond the ends of my tables.
6. I'm only told that nothing fits when nothing does, at any of my fan speeds, and then I'm told which sections are the limit.
7. In a job of up to 10,000 combinations, however steep the fan curve, I get a plan if there is one that the air reaches. Otherwise no attempt is closer than the one that I'm shown. Attempts and combinations are those at the fan speed that's named.
8. A plan carries the stall warning exactly when its fan gives less pressure at some lower airflow than where it runs.
9. Every plan keeps every size, setting, shape and joint that I ask for, and asking excuses none of the rules above. An attempt has to keep them too, and "nothing fits" and "closest" are among those that do.
10. If I fix all of a plan's sizes and settings in its file, I get the same report.
11. A plan runs the fan at one of my speeds, and every figure in it is for the speed that it names.
12. I'm not told that the airflows don't settle where they reach a balance from the required airflows.

## Other rules that a user would notice

### The files
- Numbers are rounded to six decimal places, and can't be over 1,000,000. Nor can the total airflow. A room's airflow and a speed limit are at least 0.001. The tolerance is rounded down to four places.
- The name of a section, a room or a damper's setting can't be blank, or have a control character.
- A network has at least one section, and each one either ends in a room or feeds others.
- Several sections may come from the fan, and several may name the same room. Each is held to the tolerance by itself.
- A wrong word for `shape` or `joint` is a mistake even where the field would be ignored.
- A size isn't used for a section if it lacks a table for one of its bends, or lacks a damper that the section has. A bend that no size has is a mistake in the file.
- A rectangular size is never turned on its side. List it both ways if it may be. Depth has no allowance for insulation or flanges.
- Two sizes with equal areas, such as 300x150 and 150x300, keep a reducing joint either way round, but aren't the same size.

### Losses and airflows
- Only the losses in the tables count. None is added for a junction or a change of size.
- A damper's open position is the setting that loses least at the required airflow, wherever it's listed, and even if another setting is fixed.
- A damper may absorb a little more or less than its path's surplus, as long as every room stays within tolerance.
- A loss table may not fall as the airflow rises. A fan curve may rise, and if the network could then settle in more than one way, the one that's reached from the required airflows is taken. The branches first share out the required total, and the fan's airflow then moves the way that its pressure pushes it, as far as the first balance.
- If the air could balance in a plan, but wouldn't get there from the required airflows, the plan isn't reported, but nor is it said that nothing fits. If there's no other, the exit code is 3.
- Air that would only balance at over a billion L/s counts as not settling.
- Airflows are worked out to a millionth of an L/s. On a near-vertical fan curve, the pressure that the fan is said to run at is what the paths really lose.

### Plans
- "Less metal" means less duct surface, which is perimeter times length. If a small network's search finishes, no plan has less. A duct may be larger than the one that feeds it, unless its joint says otherwise.
- Sections are reported from the fan outward, depth first, with branches in the file's order. The same files always give the same report.
- The stall warning gives the row of the fan curve with the least pressure among those at a lower airflow, and the first on a tie. A curve that never rises gets no warning.

### Refusals
- A refusal names the first of these that applies:
  - the sections that no size suits
  - those that the joints leave no possible size, though all that they feed have one
  - those that come from the fan, if its curve doesn't cover the required airflow
  - the rooms whose paths lose too much in the easiest sizes that keep the joints, and the sections on those paths
  - those that have a fault in the closest attempt, which may be down to a choice that was made elsewhere
  - if that attempt has no fault or didn't settle, the path that's furthest from balance at the required airflows. The report says "The airflows don't settle" in both cases.
- An *attempt* has a size and setting for each section that keep all that's asked for, and every limit at the required airflows, the fan's included. If one turns out to be a plan, the plan is printed.
- An attempt's *miss* is worked out once its air settles. For each section, take how far its airflow is outside what its speed limit, its tables and, for a room, the tolerance allow, as a percentage of its required airflow. Do the same for the fan and the ends of its curve, and add these up.
- The closest attempt has the least miss, and then the least metal. Misses are compared to seven decimal places of a percent. An attempt that settles is closer than one that doesn't, and of those that don't, the one with the least metal is the closest.
- A job's combinations are counted by multiplying together each section's number of usable sizes and settings. Those are the ones that its `size`, `shape` and `setting` allow, and that are within its depth, its speed limit and their tables at its required airflow, whether or not the fan could afford them or the joints could be kept.
- The airflows shown for a closest attempt are only estimates where they're beyond a table, whose nearest two rows are carried on. So is its miss. No plan or refusal rests on them.
- If the fan would settle beyond an end of its curve, the sections that come from it are named as the limit. That includes a curve that ends partway down a drop, at more pressure than the paths lose.
- "Held by" names the depth if a deeper size would lose less and no shallow one would, even if the section's `size`, `shape` or `setting` rules that size out too.
- Where a setting is fixed, a size with no damper at all also gets the reason `it has no setting "low"`. One whose table for that setting doesn't cover the airflow gets "its damper's tables don't cover this airflow".
- The "would run at" speed, the "Off by" of a room that's out of tolerance, and "Too much by" get the fewest decimals, from the usual number up to six, at which the printed figure is beyond its limit. A miss that's too small to show even then gets six. A refusal for a size gives the speed limit in full, with at least two decimals.

### Fan speeds
- If no plan is found, I get the refusal and the exit code for the slowest speed that's strong enough, or else for the fastest. Strong enough means that its curve covers the required airflow, and the easiest sizes don't lose too much. If no size suits a section, or the joints can't be kept, no speed is.
- If nothing fits at that speed, but a faster one couldn't be ruled out, it says "No plan was found" and exits with 3. All of a refusal goes by the named speed's curve.
- If a plan's sizes and settings also work at a slower speed, where the search had missed them, the plan is given at the slowest such speed. Otherwise rule 10 would be broken.
- The fan curve is rounded to six decimal places when it's read, and again when it's scaled to a speed, with halves up. A speed that rounds two rows to the same airflow is a mistake even if another speed has a plan.
- An empty list of speeds is a mistake, and so is a repeated speed. A speed is written without a point, as a depth is, so `70.0` is a mistake. `"fan_speeds": null` is the same as leaving the field out.
