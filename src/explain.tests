import ./limits
import ./samples { job_with, new_fan }

fn explained(changes: [(Str, Str)]) -> Text {
  job = job_with(changes)
  if limits.find(job) is some(found) { limit(job, found) } else { "no limit" }
}

test "a fan that's just strong enough is no limit" { expect explained([]) == "no limit" }

test "a section that's caught between its speed and its depth is named" {
  expect explained([(`"depth": 250`, `"depth": 200`)]) == """
    Nothing fits: no stock size suits 1 section.

    main carries 200.0 L/s, at up to 4.00 m/s, in a depth of 200 mm.
      The largest size that's shallow enough, 200 round, would run at 6.37 m/s.
      The shallowest size that's slow enough, 400x250, needs 250 mm.

    """
}

test "every section without a size is named, with any table that's missing" {
  expect explained([
    (`"length": 10`, `"length": 10, "depth": 100, "max_speed": 1`),
    (`"length": 12.5`, `"length": 12.5, "max_speed": 2`),
  ]) == """
    Nothing fits: no stock size suits 2 sections.

    main carries 200.0 L/s, at up to 1.00 m/s, in a depth of 100 mm.
      No size is shallow enough.
      No size is slow enough.

    far carries 100.0 L/s, at up to 2.00 m/s, in a depth of 250 mm.
      400x250 is within both, but it has no table for the bend "elbow".

    """
}

test "the fan curve is never read beyond its ends" {
  expect explained([new_fan("[[0, 100], [199, 90]]")])
    == "Nothing fits: the fan has to supply 200.0 L/s to main, but its curve only covers 0.0 L/s to 199.0 L/s.\n"
}

test "only the sections on paths that lose too much are named, the worst first" {
  expect explained([
    new_fan("[[0, 100], [400, 59.9]]"),
    (`"bends": ["elbow"]`, `"depth": 200`),
    ("12.5", "15"),
  ]) == """
    Nothing fits: the fan provides 79.95 Pa at 200.0 L/s. These paths lose more, even in
    the sizes that lose least and with their dampers open.

    Room  Section  Least path loss  Too much by
    Lab   far             80.00 Pa      0.05 Pa

    Limiting section  Easiest size  Least loss  Held by
    far               200 round       60.00 Pa  its depth of 200 mm
    main              400x250         20.00 Pa  the stock

    """
}

test "the depth isn't blamed if the deeper size would be too fast anyway" {
  var job = job_with([(`"depth": 250`, `"depth": 200`)])
  job.stock[1].shape = :rectangular(50, 250)
  expect held_by(job.network.sections[1], job.stock, 20_000_000) == "the stock"
}

test "a trunk is named once for all the rooms that it starves" {
  expect explained([new_fan("[[0, 24], [400, 24]]")]) == """
    Nothing fits: the fan provides 24.00 Pa at 200.0 L/s. These paths lose more, even in
    the sizes that lose least and with their dampers open.

    Room    Section  Least path loss  Too much by
    Lab     far             80.00 Pa     56.00 Pa
    Office  near            25.00 Pa      1.00 Pa

    Limiting section  Easiest size  Least loss  Held by
    far               200 round       60.00 Pa  the stock
    main              400x250         20.00 Pa  the stock
    near              400x250          5.00 Pa  the stock

    """
}

test "only the sizes that a section's size or shape allows are looked at" {
  expect explained([
    (`"length": 10`, `"length": 10, "size": "200 round"`),
    (`"length": 5`, `"length": 5, "shape": "rectangular", "depth": 200`),
  ]) == """
    Nothing fits: no stock size suits 2 sections.

    main carries 200.0 L/s, at up to 4.00 m/s, in a depth of 250 mm.
      It has to be 200 round.
      The largest size that's shallow enough, 200 round, would run at 6.37 m/s.
      No size is slow enough.

    near carries 100.0 L/s, at up to 4.00 m/s, in a depth of 200 mm.
      It has to be rectangular.
      No size is shallow enough.
      The shallowest size that's slow enough, 400x250, needs 250 mm.

    """
}

// What holds the near room's duct, with more fields for it, if the fan is far too weak.
fn near_held_by(fields: Str) -> Text {
  text = explained([new_fan("[[0, 1], [400, 1]]"), (`"length": 5`, "\"length\": 5, {fields}")])
  row = text.lines().first_where(line => line.starts_with("near")) else panic("it's named")
  row.cut_text(" Pa  ").1 else panic("it has a loss")
}

test "what's fixed is only blamed if freeing it would help" {
  expect near_held_by(each(`"size": "200 round"`, `"shape": "round"`)) == "what's fixed"
  expect near_held_by(`"size": "200 round", "depth": 200`) == "its depth of 200 mm"
  expect near_held_by(`"size": "400x250"`) == "the stock"
}

test "a missing setting is the reason, unless a friction or bend table is" {
  job = job_with([(`"airflow": 100`, `"airflow": 100, "setting": "low"`)])
  (near, far) = (job.network.sections[1], job.network.sections[2])
  expect missing_table(near, job.stock[1]) == `it has no setting "low"`
  expect missing_table(near, Stock { ..job.stock[1], settings: [] }) == `it has no setting "low"`
  expect missing_table(far, job.stock[1]) == `it has no table for the bend "elbow"`
}

test "a setting that only a smaller size has is blamed as what's fixed" {
  var job = job_with([(`"length": 5`, `"length": 5, "setting": "half"`)])
  job.stock[1].settings.truncate(1)
  expect held_by(job.network.sections[1], job.stock, 20_000_000) == "what's fixed"
}

test "each broken joint is named before the fan curve is, and the sections before it aren't" {
  wings = `{"name": "east", "from": "main", "length": 1, "shape": "round"}, `
    + `{"name": "west", "from": "main", "length": 1, "shape": "rectangular"}, `
  expect explained([
    new_fan("[[0, 100], [199, 90]]"),
    (`"sections": [`, `"sections": [` + wings),
    (`"near", "from": "main"`, `"near", "from": "east", "size": "400x250", "joint": "reducing"`),
    (`"far", "from": "main"`, `"far", "from": "west", "joint": "same"`),
  ]) == """
    Nothing fits: no sizes keep the joints after 2 sections.

    east could be 200 round.
      near has to be no larger, and could be 400x250.

    west could be 400x250.
      far has to be the same size, and could be 200 round.

    """
}
