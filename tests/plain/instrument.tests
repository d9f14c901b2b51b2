// A plain model of an instrument, for the plain bench. Change it whenever an instrument's behavior
// changes, but share no code with the tuned one.

import ../../bench { Reading }
import ../../catalog { Firmware }
import ../../description { Function, Positive16, Positive32, PumpLimits }
import ../../protocol { Command, Fault, FinalReply, StartReply }

const valve_ticks_per_position = 2
const stirrer_rpm_per_tick = 100

// A job works toward its target, which is a volume, a position or a speed.
type Job = idle | running(Run) | stalled

type Run { target: Int, started: Int, ticks: Positive32 }

pub type Instrument {
  function: Function,
  firmware: Firmware,
  supply_microliters: u32,
  is_jammed: Bool = false,
  job: Job = :idle,
  settled: Reading = Reading {},  // This leaves out the job that's running.
}

pub fn Instrument.new(
  function: Function,
  firmware: Firmware,
  supply_microliters: u32,
) -> Instrument {
  Instrument { function, firmware, supply_microliters }
}

// A pump delivers steadily. A valve or a stirrer shows its old setting until its job's time is up.
pub fn Instrument.reading(self, now: Int) -> Reading {
  :running(run) = @job else return @settled
  elapsed = now - run.started

  match @function {
    :pump(limits) => {
      delivered = if elapsed >= run.ticks {
        run.target
      } else {
        elapsed * limits.microliters_per_tick
      }

      Reading { dispensed_microliters: @settled.dispensed_microliters + delivered }
    }
    :valve(_) if elapsed >= run.ticks => Reading { position: run.target }
    :stirrer(_) if elapsed >= run.ticks => Reading { rpm: run.target }
    :hub(_) | :valve(_) | :stirrer(_) => @settled
  }
}

pub fn Instrument.start(edit self, command: Command, now: Int) -> StartReply {
  if @job is :running(earlier) and now - earlier.started < earlier.ticks { return :fault(:busy) }
  @settled = @reading(now)
  @job = :idle

  (target, ticks) = @plan(command) catch fault { return :fault(fault) }
  run = Run { target, started: now, ticks: Positive32(max(ticks, 1)) }
  @job = :running(run)
  :working(run.ticks)
}

// Returns a command's target and the ticks that it takes to get there.
fn Instrument.plan(self, command: Command) -> (Int, Int) fails Fault {
  if @is_jammed { fail :jammed }

  amount = Int(command.argument)
  match (@function, @firmware, command.opcode) {
    (:pump(limits), :standard, :dose) => @plan_dose(limits, amount)
    (:pump(limits), :stepping(step), :push) => @plan_dose(limits, amount * step)
    (:valve(positions), _, :turn) => {
      if amount > positions { fail :out_of_range }
      (amount, (amount - @settled.position).abs() * valve_ticks_per_position)
    }
    (:stirrer(max_rpm), _, :spin) => {
      if amount > max_rpm { fail :out_of_range }
      (amount, (amount - @settled.rpm).abs().ceil_div(stirrer_rpm_per_tick))
    }
    else => fail :unsupported
  }
}

fn Instrument.plan_dose(self, limits: PumpLimits, microliters: Int) -> (Int, Int) fails Fault {
  if microliters > limits.max_microliters { fail :out_of_range }
  if microliters > @supply_microliters - @settled.dispensed_microliters { fail :empty }
  (microliters, microliters.ceil_div(limits.microliters_per_tick))
}

pub fn Instrument.collect(edit self, now: Int) -> FinalReply {
  reply: FinalReply = match @job {
    :running(run) if now - run.started >= run.ticks => :done
    :stalled => :fault(:jammed)
    :running(_) | :idle => panic("a result was collected before it was due")
  }

  @settled = @reading(now)
  @job = :idle
  reply
}

// A jam stops an unfinished job where it is. Clearing the jam doesn't resume it.
pub fn Instrument.set_jammed(edit self, is_jammed: Bool, now: Int) {
  @is_jammed = is_jammed
  if is_jammed and @job is :running(run) and now - run.started < run.ticks {
    @settled = @reading(now)
    @job = :stalled
  }
}

// Without power a pump stops where it is, a valve springs closed and a stirrer stops.
pub fn Instrument.power_off(edit self, now: Int) {
  @settled = Reading { dispensed_microliters: @reading(now).dispensed_microliters }
  @job = :idle
}
