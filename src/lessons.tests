import ./attempt
import ./samples { half, job_with, new_fan, picks_with }

test "a fault that keeps coming back makes the other rooms lean against it" {
  // With both dampers half shut, the rooms get 108.7 and 65.2 L/s.
  job = job_with([])
  tried = attempt.try_out(job, picks_with(near: half, far: half))
  expect tried.faults == [(2, :too_little_air)]

  var lessons = Lessons(job)
  lessons.learn(job, tried)
  expect lessons.strikes == [0, 0, 1] and lessons.leans.all(lean => lean == 0.0)
  expect lessons.flows.map(flow => (flow / 1e6).to_fixed(1)) == ["198.7", "108.7", "90.0", "198.7"]

  for _ in 0..2 { lessons.learn(job, tried) }
  expect lessons.leans.all(lean => lean < 0.0)
}

test "a trunk that keeps being too fast makes just the rooms beyond it take less" {
  job = job_with([
    (`"length": 10`, `"length": 1, "max_speed": 3.2`),
    (`"near", "from": "main", "length": 5`, `"near", "from": "fan", "length": 7`),
    new_fan("[[0, 68], [400, 68]]"),
  ])
  picks = [
    Pick { size: 0, setting: none },
    Pick { size: 0, setting: 0 },
    Pick { size: 0, setting: 1 },
  ]
  tried = attempt.try_out(job, copy picks[..])
  expect tried.faults == [(0, :too_fast)]

  var lessons = Lessons(job)
  for _ in 0..3 { lessons.learn(job, tried) }
  expect lessons.leans[1] < 0.0 and lessons.leans[2] == 0.0
}
