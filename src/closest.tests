import random
import ./samples

test "10,000 combinations are all tried, each once, and more aren't" {
  var rng = random.new(1)
  job = Job {
    network: samples.random_network(edit rng, 0, 4, 50, 5),
    stock: samples.round_stock([50, 200, 250], [0.3, 1.0, 2.0, 4.0, 8.0]),  // 50 is too fast.
  }

  var by_section = choices.for_job(job).by_section
  expect count_combinations(by_section) == 10_000
  expect Set.of(List.filled_by(10_000, number => combination(by_section, number))).size == 10_000

  by_section[0].push(by_section[0][0])
  expect count_combinations(by_section) is none
}
