// What holds of the answer to any job. The tests in cases/ run the command on jobs written by hand.
import random
import ./samples { catalog_text, network_text }

// Any plan that's printed has passed the check, so this looks for crashes and endless loops.
fn expect_an_answer(network: Str, sizes: Str) {
  job = Job { network: network_file.read(network), stock: catalog.read(sizes) } catch _ { return }

  expect not answer(job).1.is_empty()
}

test "a damaged file is refused or answered" (is_network: Bool, position: u16, new_byte: u8?) {
  var damaged = copy (if is_network { network_text } else { catalog_text }).bytes
  index = Int(position) % damaged.size
  if new_byte is some(byte) { damaged[index] = byte } else { damaged.truncate(index) }
  text = damaged.utf8_lossy()
  if is_network {
    expect_an_answer(text, catalog_text)
  } else {
    expect_an_answer(network_text, text)
  }
}

const punctuation = ascii_set("[]\{},\n")

// Swaps about one in ten of the numbers in `text` for one at the edge of what's allowed.
fn with_extremes(text: Str, edit rng: random.Rng) -> Text {
  words = text.split(' ').map(word => {
    number = word.trim_chars(punctuation)
    if number.to_float() is none or not rng.chance(0.1) { return copy word }
    word.replace(number, ["0", "0.000001", "0.001", "1", "99.999999", "1000000"][rng.below(6)])
  })

  words.join(" ")
}

test "extreme numbers are refused or answered" (seed: u64) {
  var rng = random.new(seed)
  expect_an_answer(with_extremes(network_text, edit rng), with_extremes(catalog_text, edit rng))
}

test "extreme numbers are refused or answered at any speeds" (seed: u64) {
  var rng = random.new(seed)
  listed = "\"fan_speeds\": [100, {rng.between(2, 99)}, 1], \"sections\""
  expect_an_answer(
    with_extremes(network_text, edit rng).replace(`"sections"`, listed),
    with_extremes(catalog_text, edit rng),
  )
}

fn outcome_of(job: Job) -> Outcome {
  if job.network.fan_speeds.is_empty() { design.design(job) } else { speeds.choose(job).1 }
}

test "fixing all of a plan's sizes and settings gives the same report, at any speeds" {
  set_time_limit(120s)
  has_speeds = each(false, true)
  var sized = 0
  for seed in 0..150 {
    var job = samples.demanding_job(seed)
    if has_speeds { job.network.set_fan_speeds([100, 90, 88, 70, 68]) }
    :sized(plan) = outcome_of(job) else continue
    expect answer(samples.fixed_as(job, plan.picks)) == answer(job)
    sized += 1
  }

  expect sized >= 30
}
