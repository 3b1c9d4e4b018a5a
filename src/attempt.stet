// Tries out a set of picks: lets the air settle, and sees what's wrong.
import ./airflow { Airflow }
import ./duct
import ./rules { Job, Pick, Plan }

pub type Fault = too_much_air | too_little_air | too_fast | off_table

pub data Attempt {
  picks: List<Pick>,
  airflow: Airflow,
  faults: List<(Size, Fault)>,  // each with its section
  metal: F64,
}

fn fault_in(job: Job, at: Size, pick: Pick, flow: F64) -> Fault? {
  section = job.network.sections[at]
  stock = job.stock[pick.size]
  (least, most) = rules.allowed_flows(job.network, section.required)
  if section.room is not none and flow > F64(most) { return :too_much_air }
  if section.room is not none and flow < F64(least) { return :too_little_air }
  if flow > F64(duct.capacity(stock.shape, section.max_speed)) { return :too_fast }

  var is_covered = true
  duct.each_table(section, stock, pick.setting, (table, _) => {
    if not F64(table.lowest_flow()) <= flow <= F64(table.highest_flow()) { is_covered = false }
  })

  if is_covered { none } else { :off_table }
}

pub fn try_out(job: Job, take picks: List<Pick>) -> Attempt {
  settled = airflow.settle(job, picks)
  var faults = List<(Size, Fault)>(), metal = 0.0
  for at, pick in picks {
    if fault_in(job, at, pick, settled.flows[at].round()) is some(fault) {
      faults.push((at, fault))
    }

    metal += duct.metal(job.network.sections[at], job.stock[pick.size].shape)
  }

  Attempt { picks, airflow: settled, faults, metal }
}

// If the air didn't settle, nothing is known to be right.
pub fn Attempt.fault_count(self) -> Size {
  if @airflow.is_settled { @faults.size } else { @picks.size + 1 }
}

// The faults only guide the search. It's the check that decides.
pub fn Attempt.plan(self, job: Job) -> Plan? {
  claim if result is some(plan) { rules.check(job, plan) }

  if not @airflow.is_settled { return none }
  plan = try @airflow.to_plan(job.network, @picks)
  if rules.check(job, plan) { plan } else { none }
}
