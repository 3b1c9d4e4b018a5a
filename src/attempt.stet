// Tries out a set of picks: lets the air settle, and sees what's wrong.
import ./airflow { Airflow }
import ./duct
import ./rules { Job, Pick, Plan }
import ./solver/rounding
import ./units { Flow, Loss }

pub type Fault = too_much_air | too_little_air | too_fast | off_table | off_fan_curve

pub data Attempt {
  picks: List<Pick>,
  airflow: Airflow,
  faults: List<(Size, Fault)>,  // each with its section
  miss: F64,                    // infinite if the air didn't settle
  metal: F64,
}

// Whether section `at` has a fault, in the words of the rules.
spec fn has_fault(job: Job, picks: [Pick], settled: Airflow, at: Int, fault: Fault) -> Bool {
  section = job.network.sections.get(at) else return false
  pick = picks.get(at) else return false
  stock = job.stock.get(pick.size) else return false
  flow = settled.whole_flows.get(at) else return false
  is_off = section.room is not none
    and not rules.is_within_tolerance(flow, section.required, job.network.tolerance)
  match fault {
    :too_much_air => is_off and flow > section.required
    :too_little_air => is_off and flow < section.required
    :too_fast => not duct.is_within_speed(stock.shape, flow, section.max_speed)
    :off_table => Flow.of(flow) is none
      or duct.loss(section, stock, pick.setting, Flow(flow)) is none
      or settled.overruns.has(at)
    :off_fan_curve => section.parent is none
      and settled.whole_flows.get(job.network.sections.size) is some(total)
      and (settled.overruns.has(job.network.sections.size)
        or not job.network.fan.lowest_flow() <= total <= job.network.fan.highest_flow())
  }
}

// Whether each fault that's listed is real, and each section that has a fault is listed.
pub spec fn lists_its_faults(job: Job, tried: Attempt) -> Bool {
  every listed in tried.faults {
    has_fault(job, tried.picks, tried.airflow, listed.0, listed.1)
  }
    and every at in 0..tried.picks.size {
      every fault: Fault {
        if has_fault(job, tried.picks, tried.airflow, at, fault) {
          any listed in tried.faults { listed.0 == at }
        }
      }
    }
}

fn fault_in(job: Job, picks: [Pick], settled: Airflow, at: Size) -> Fault? {
  claim match result {
    some(fault) => has_fault(job, picks, settled, at, fault)
    none => every fault: Fault { not has_fault(job, picks, settled, at, fault) }
  }

  section = job.network.sections[at]
  stock = job.stock[picks[at].size]
  flow = settled.whole_flows[at]
  (least, most) = rules.tolerated_flows(job.network, section.required)
  if section.room is not none and flow > most { return :too_much_air }
  if section.room is not none and flow < least { return :too_little_air }
  if flow > duct.capacity(stock.shape, section.max_speed) { return :too_fast }

  (lowest, highest) = duct.covered_flows(section, stock, picks[at].setting)
  if not lowest <= flow <= highest or settled.overruns.has(at) { return :off_table }

  (fan, fan_index) = (job.network.fan, job.network.fan_index())
  is_on_curve = fan.lowest_flow() <= settled.whole_flows[fan_index] <= fan.highest_flow()
    and not settled.overruns.has(fan_index)
  if section.parent is none and not is_on_curve { :off_fan_curve } else { none }
}

fn outside(flow: F64, low: i128, high: i128) -> F64 {
  max(max(F64(low) - flow, flow - F64(high)), 0.0)
}

// Adds up how far each section's airflow, and the fan's, is outside what's allowed, as a share of
// what's required. It's in whole billionths, so that the solver's rounding errors don't break ties.
fn miss(job: Job, picks: [Pick], settled: Airflow) -> F64 {
  if not settled.is_settled { return F64.infinity() }

  network = job.network
  fan_flow = settled.flows[network.fan_index()]
  off_curve = outside(fan_flow, network.fan.lowest_flow(), network.fan.highest_flow())
  var total = off_curve / F64(network.required)
  for at, section in network.sections {
    stock = job.stock[picks[at].size]
    flow = settled.flows[at]
    (lowest, highest) = duct.covered_flows(section, stock, picks[at].setting)
    capacity = duct.capacity(stock.shape, section.max_speed)
    (least, most) = rules.tolerated_flows(network, section.required)
    off_tolerance = if section.room is none { 0.0 } else { outside(flow, least, most) }
    total += max(outside(flow, lowest, min(i128(highest), capacity)), off_tolerance)
      / F64(section.required)
  }

  (total * 1e9).round()
}

pub fn try_out(job: Job, take picks: List<Pick>) -> Attempt {
  claim result.picks == picks
  claim lists_its_faults(job, result)

  settled = airflow.settle(job, picks)
  var faults = List<(Size, Fault)>(), metal = 0.0
  for at, pick in picks {
    if fault_in(job, picks, settled, at) is some(fault) { faults.push((at, fault)) }
    metal += duct.metal(job.network.sections[at], job.stock[pick.size].shape)
  }

  Attempt { miss: miss(job, picks, settled), picks, airflow: settled, faults, metal }
}

// A plan for the check to judge. Returns none if the airflows are beyond any of the tables.
pub fn to_plan(job: Job, picks: [Pick], settled: Airflow) -> Plan? {
  var flows = List<Flow>(), losses = List<Loss>()
  for at, pick in picks {
    losses.push(try rounding.loss(job, at, pick, settled.whole_flows[at], settled.losses[at]))
    flows.push(Flow(settled.whole_flows[at]))
  }

  fan_index = job.network.fan_index()
  fan_flow = settled.whole_flows[fan_index]
  fan_pressure = try rounding.fan_pressure(job.network.fan, fan_flow, settled.losses[fan_index])
  Plan { picks: copy picks, flows, losses, fan_flow: Flow(fan_flow), fan_pressure }
}

// Whether the air settled with no fault to show. That leaves a search nothing to mend, but it
// doesn't make a plan, as the check may still find that the figures were rounded badly.
pub fn Attempt.is_faultless(self) -> Bool { @airflow.is_settled and @faults.is_empty() }

// It's the check that decides what's a plan. An attempt that has a fault would fail it, so that
// work is saved.
pub fn Attempt.plan(self, job: Job) -> Plan? {
  claim if result is some(plan) { rules.check(job, plan) }

  if not @is_faultless() { return none }
  plan = try to_plan(job, @picks, @airflow)
  if rules.check(job, plan) { plan } else { none }
}

pub fn Attempt.is_plan(self, job: Job) -> Bool { @plan(job) is not none }

// What "closest" means to the user, and in the claims. The searches go by `beats`.
pub fn Attempt.is_closer_than(self, other: Attempt) -> Bool {
  @miss < other.miss or @miss == other.miss and @metal < other.metal
}

// A plan comes first, and then the closer attempt. An attempt can miss by nothing and still not be
// a plan, if it's a hair past the end of a near-vertical table.
pub fn Attempt.beats(self, job: Job, other: Attempt) -> Bool {
  is_plan = @is_plan(job)
  if is_plan == other.is_plan(job) { @is_closer_than(other) } else { is_plan }
}
