import ./samples { job_with }

test "a section's choices are its sizes that fit, smallest first, at each setting" {
  options = for_job(job_with([]))
  expect options.by_section[0].map(choice => choice.pick) == [Pick { size: 1, setting: none }]
  expect options.by_section[1].map(choice => F64(choice.loss) / 1e6) == [20.0, 60.0, 5.0, 25.0]
  expect options.by_section[1].map(choice => F64(choice.open_loss) / 1e6) == [20.0, 20.0, 5.0, 5.0]
  expect options.possible.map(sizes => sizes.filter_map(least => least?.beyond))
    == [[60_000_000], [0, 0], [0]]
}

test "a choice's airflows stop at the tolerance, the speed limit or the end of a table" {
  open = for_section(job_with([]), 1)[0]
  expect open.flows == Span { low: 90_000_000, high: 110_000_000 }
  expect open.losses == Span { low: 17_999_999, high: 22_000_000 }  // within a unit of those
  expect for_section(job_with([(`"max_speed": 4`, `"max_speed": 3.3`)]), 1)[0].flows.high
    == 103_672_536

  var job = job_with([])
  job.stock[0].friction.rows[0].flow = 95_000_000
  expect for_section(job, 1)[0].flows.low == 95_000_000
}
