import ./samples { job_with }

test "a section's choices are its sizes that fit, smallest first, at each setting" {
  options = for_job(job_with([]))
  expect options.by_section[0].map(choice => choice.pick) == [Pick { size: 1, setting: none }]
  expect options.by_section[1].map(choice => choice.loss / 1e6) == [20.0, 60.0, 5.0, 25.0]
  expect options.by_section[1].map(choice => choice.open_loss / 1e6) == [20.0, 20.0, 5.0, 5.0]
  expect options.needed_beyond == [60e6, 0.0, 0.0]
}

test "a choice's airflows stop at the tolerance, the speed limit or the end of a table" {
  open = for_section(job_with([]), 1)[0]
  expect (open.low_flow, open.high_flow, open.low_loss, open.high_loss) == (90e6, 110e6, 18e6, 22e6)
  expect for_section(job_with([(`"max_speed": 4`, `"max_speed": 3.3`)]), 1)[0].high_flow
    == 103_672_536.0

  var job = job_with([])
  job.stock[0].friction.rows[0].flow = 95_000_000
  expect for_section(job, 1)[0].low_flow == 95e6
}
