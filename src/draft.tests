import ./choices
import ./lessons { Lessons }
import ./limits
import ./samples { job_with, new_fan }

// Each section's size and setting, with -1 for no damper.
fn drafted(changes: [(Str, Str)]) -> List<(Int, Int)> {
  job = job_with(changes)
  draft(job, choices.for_job(job), Lessons(job)).map(pick => (Int(pick.size), pick.setting else -1))
}

test "the near room's damper absorbs its surplus" {
  expect drafted([]) == [(1, -1), (0, 1), (0, 0)]
}

test "a duct is only as large as the fan needs it to be" {
  fast = (`"max_speed": 4`, `"max_speed": 8`)
  expect drafted([fast]) == [(1, -1), (0, 1), (0, 0)]
  expect drafted([fast, new_fan("[[0, 160], [400, 120]]")]) == [(0, -1), (0, 1), (0, 0)]
}

test "a branch is made larger when that's the only way for its damper to balance it" {
  // The small size loses 160 Pa or more here, and the large one loses 40 or 60.
  expect drafted([(`"length": 5`, `"length": 40`)]) == [(1, -1), (1, 1), (0, 0)]
}

test "no path loses more than the fan provides, even by less than the tolerance" {
  // The small size would lose 61 Pa of the 60 that are left.
  expect drafted([(`"length": 5`, `"length": 15.25`)])[1].0 == 1
}

test "the costs for a whole catalog are the least of each choice's own, at every pressure" {
  set_time_limit(120s)
  for seed in 0..40 {
    job = samples.demanding_job(seed)
    if limits.find(job) is not none { continue }
    options = choices.for_job(job)
    lessons = Lessons(job, [0.0, 0.5, -0.8][seed % 3])
    drafter = Drafter(job, options, lessons, 40e6)
    costs = drafter.costs_beyond()
    for trunk, section in job.network.sections {
      for feeder in 0..job.stock.size {
        if section.room is not none or not options.is_possible(trunk, feeder) { continue }
        branches = job.network.indexes().filter(at => job.network.sections[at].parent == trunk)
        for sample, cost in costs[trunk].after(feeder) {
          plain = branches.sum(at => {
            terms = drafter.terms(at)
            drafter.offers(at, terms)
                .filter(offer => rules.keeps_joint(job, at, feeder, offer.choice.pick.size))
                .map(offer => {
                  terms.cost(
                    offer,
                    costs[at].after(offer.choice.pick.size),
                    F64(sample) * terms.step,
                  )
                })
                .min_by(each => each)
              else panic("a possible size leaves each branch a choice")
          })

          expect (cost / plain - 1.0).abs() < 1e-9
        }
      }
    }
  }
}
