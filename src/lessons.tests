import ./attempt
import ./samples { job_with }

test "a fault that keeps coming back makes the other rooms lean against it" {
  // With both dampers half shut, the rooms get 108.7 and 65.2 L/s.
  job = job_with([])
  half = Pick { size: 0, setting: 1 }
  tried = attempt.try_out(job, [Pick { size: 1, setting: none }, half, half])
  expect tried.faults == [(2, :too_little_air)]

  var lessons = Lessons(job)
  lessons.learn(job, tried)
  expect lessons.strikes == [0, 0, 1] and lessons.lean == 0.0
  expect lessons.flows.map(flow => (flow / 1e6).to_fixed(1)) == ["198.7", "108.7", "90.0", "198.7"]

  for _ in 0..2 { lessons.learn(job, tried) }
  expect lessons.lean < 0.0
}
