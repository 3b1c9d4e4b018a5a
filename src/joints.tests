import ./network { Joint, Network }
import ./samples { job_with }

// What the paths could lose beyond the main duct in each of its sizes, in pascals, or -1 if that
// size isn't possible. The far room can only have the small size.
fn beyond_main(near: Joint, far: Joint, near_fields: Str = `"length": 40`) -> List<Loss> {
  var job = job_with([(`"max_speed": 4`, `"max_speed": 8`), (`"length": 5`, near_fields)])
  var sections = copy job.network.sections
  sections[1].joint = near
  sections[2].joint = far
  job.network = Network(job.network.fan, job.network.tolerance, sections)
  possible_sizes(job)[0].map(each => each.map(least => least.beyond / 1_000_000) else -1)
}

test "a joint can make a path lose more after a small duct" {
  expect beyond_main(:any, :any) == [60, 60]
  expect beyond_main(each(Joint.reducing, Joint.same), :reducing) == [160, 60]
}

test "a size is only possible if every branch can follow it" {
  large = `"length": 40, "size": "400x250"`
  expect beyond_main(:any, :same) == [60, -1]
  expect beyond_main(:reducing, :any, large) == [-1, 60]
  expect beyond_main(:reducing, :same, large) == [-1, -1]
}
