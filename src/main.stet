// ductsize NETWORK CATALOG
import cli
import io
import system
import ./blame
import ./catalog
import ./design { Outcome }
import ./explain
import ./input { Invalid }
import ./limits
import ./network_file
import ./refute
import ./report
import ./rules { Job, Plan }
import ./speeds

// Picks stock duct sizes and damper settings, so that every room gets its airflow within the limits
// on air speed, ceiling depth and fan pressure.
data Options {
  network: cli.File,  // the fan, the sections and the rooms, in JSON
  catalog: cli.File,  // the stock sizes and their loss tables, in JSON
}

Options is cli.Cli { network as "NETWORK", catalog as "CATALOG" }

fn read_file<T: Owned>(file: cli.File, parse: fn(Str) -> T fails Invalid) -> T {
  text = io.read_text(file.path()) catch e { fail Invalid { message: "{e.unquoted()}" } }
  parse(text) catch e { fail Invalid { message: "{file.text()}: {e.message}" } }
}

fn read_job(options: Options) -> Job {
  job = Job {
    network: read_file(options.network, text => network_file.read(text)),
    stock: read_file(options.catalog, text => catalog.read(text)),
  }

  network_file.check_against_catalog(job.network, job.stock)
  job
}

fn describe(job: Job, outcome: Outcome) -> (u8, Text) {
  proved require match outcome {
    :sized(plan) => rules.check(job, plan)
    :limited(limit) => limits.names_its_cause(job, limit)
    :unbalanced(cause) | :not_found(cause) => blame.names_its_cause(job, cause)
  }

  match outcome {
    :sized(plan) => (0, report.sized(job, plan))
    :limited(limit) => (1, explain.limit(job, limit))
    :unbalanced(cause) => (1, explain.unbalanced(job, cause))
    :not_found(cause) => (3, explain.not_found(job, cause))
  }
}

// Returns the exit code and what to print.
fn answer(job: Job) -> (u8, Text) {
  // The code that says that nothing fits is only given when nothing does.
  claim if result.0 == 1 and job.network.fan_speeds.is_empty() {
    every plan: Plan {
      not (rules.check(job, plan) and refute.has_settled(job, plan))
    }
  }

  claim if result.0 == 1 {
    every speed in job.network.fan_speeds {
      slowed = speeds.job_at(job, speed)
      every plan: Plan {
        not (rules.check(slowed, plan) and refute.has_settled(slowed, plan))
      }
    }
  }

  // A plan's report is written for the speed that it names, and at which it passed the check.
  claim if result.0 == 0 and not job.network.fan_speeds.is_empty() {
    any speed in job.network.fan_speeds {
      slowed = speeds.job_at(job, speed)
      any plan: Plan {
        rules.check(slowed, plan)
          and result.1 == "Fan speed: {speed}%\n{report.sized(slowed, plan)}"
      }
    }
  }

  if job.network.fan_speeds.is_empty() { return describe(job, design.design(job)) }
  (speed, outcome) = speeds.choose(job)
  (code, text) = describe(speeds.job_at(job, speed), outcome)
  (code, "Fan speed: {speed}%\n{text}")
}

fn main() -> u8 {
  options = cli.read<Options>("ductsize") catch e { return cli.report(e) }
  job = read_job(options) catch e {
    return io.report(2, "ductsize: {system.unquoted_line(e.message)}")
  }

  (code, text) = answer(job)
  io.write_stdout(text) catch e {
    return io.report(4, "ductsize: the output is incomplete: {e}")
  }

  code
}
