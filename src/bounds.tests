import ./choices
import ./samples { job_with, new_fan }

fn bounds_for(changes: [(Str, Str)]) -> Bounds {
  job = job_with(changes)
  Bounds(job, choices.for_job(job))
}

fn in_pascals(span: Span) -> Text {
  "{(F64(span.low) / 1e6).to_fixed(1)} to {(F64(span.high) / 1e6).to_fixed(1)}"
}

test "a junction's pressure has to suit every room beyond it" {
  // The near room can use 4.5 to 5.5 Pa, 18 to 27.5 or 54 to 66, and the far one 54 to 66.
  bounds = bounds_for([])
  expect bounds.usable[0].map(span => in_pascals(span)) == ["54.0 to 66.0"]
  expect bounds.at_fan().map(span => in_pascals(span)) == "78.0 to 82.0"
}

test "rooms that have no pressure in common rule out every plan" {
  expect bounds_for([(`"length": 5`, `"length": 1`)]).at_fan() is none
}

test "a fan that's stronger than the dampers can absorb rules out every plan" {
  expect bounds_for([new_fan("[[0, 88], [400, 88]]")]).at_fan() is not none
  expect bounds_for([new_fan("[[0, 89], [400, 89]]")]).at_fan() is none
}

test "a hump in the fan curve is within the bounds" {
  humped = bounds_for([new_fan("[[180, 75], [205, 85], [220, 76]]")])
  expect humped.at_fan().map(span => in_pascals(span)) == "75.0 to 85.0"
}
