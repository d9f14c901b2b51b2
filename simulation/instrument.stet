// How a simulated pump, valve or stirrer behaves. Nothing is done on each tick: a job's effect is
// worked out from the time when somebody asks.
//
// Every instrument moves a level, which is the volume that it has dispensed, its position or its
// speed. The kinds differ only in their numbers, so that starting a job has no branch on the kind,
// which the processor couldn't predict.

import ../description { Function, Kind, Positive16, Positive32 }
import ../protocol { Command, Fault, FinalReply, Opcode, StartReply }

const valve_ticks_per_position = 2
const stirrer_rpm_per_tick = 100

// What a person at the bench could see of an instrument.
pub data Reading { dispensed_microliters: Int = 0, position: Int = 0, rpm: Int = 0 }

// A pump's firmware takes either `dose` commands, or `push` commands in steps of so many
// microliters.
pub type Firmware = standard | stepping(Positive16)

type Job = idle | running | stalled

const no_time = Int.max_value()
const no_opcode: u8 = 0xff

// The ticks that it takes to move a level by one, times 2^62, less a hair. Multiplying by this does
// the work of a division that's rounded up.
type Pace = u64

fn pace_of(ticks: Int, units: Positive16) -> Pace {
  require 1 <= ticks <= 2

  ((u64(ticks) << 62) - 1) / units
}

// Even a job that has nowhere to go takes a tick.
inline fn ticks_for(distance: Int, pace: Pace) -> Positive32 {
  require 0 <= distance <= u32.max_value()

  Positive32((u64(distance) << 2).mul_high(pace) + 1)
}

pub type Instrument {
  // While a job is running, `level` is where it will end at the time `done_at`.
  done_at: Int = no_time,
  level: u32 = 0,
  level_before: u32 = 0,
  job: Job = :idle,
  is_jammed: Bool = false,
  obeyed_opcode: u8 = no_opcode,  // The number of `opcode`, unless it's jammed.

  kind: Kind,
  opcode: Opcode? = none,  // The one that it knows.
  units_per_argument: u16 = 1,
  microliters_per_tick: u16 = 0,
  kept_bits: u32 = 0,  // A dose is added to the level, and any other command replaces it.
  max_amount: u32 = 0,
  max_level: u32 = u32.max_value(),
  pace: Pace = 0,
}

pub fn Instrument.new(
  function: Function,
  firmware: Firmware,
  supply_microliters: u32,
) -> Instrument {
  var made = match function {
    :hub(_) => Instrument { kind: :hub }
    :pump(limits) => Instrument {
      kind: :pump,
      opcode: if firmware is :standard { :dose } else { :push },
      units_per_argument: if firmware is :stepping(step) { step } else { 1 },
      microliters_per_tick: limits.microliters_per_tick,
      kept_bits: u32.max_value(),
      max_amount: limits.max_microliters,
      max_level: supply_microliters,
      pace: pace_of(1, limits.microliters_per_tick),
    }
    :valve(positions) => Instrument {
      kind: :valve,
      opcode: :turn,
      max_amount: positions,
      pace: pace_of(valve_ticks_per_position, 1),
    }
    :stirrer(max_rpm) => Instrument {
      kind: :stirrer,
      opcode: :spin,
      max_amount: max_rpm,
      pace: pace_of(1, stirrer_rpm_per_tick),
    }
  }

  made.set_jammed(false, 0)
  made
}

// Gives a new instrument a supply and a history. Only a pump has a use for the volumes.
pub fn Instrument.restore(
  edit self,
  supply_microliters: u32,
  dispensed_microliters: u32,
  is_jammed: Bool,
) {
  @level = dispensed_microliters & @kept_bits
  @max_level = supply_microliters | ~@kept_bits
  if is_jammed { @set_jammed(true, 0) }
}

pub fn Instrument.reading(self, now: Int) -> Reading {
  level = @level_at(now)
  match @kind {
    :hub => Reading {}
    :pump => Reading { dispensed_microliters: level }
    :valve => Reading { position: level }
    :stirrer => Reading { rpm: level }
  }
}

// A pump delivers steadily. A valve or a stirrer shows its old setting until its job's time is up.
fn Instrument.level_at(self, now: Int) -> u32 {
  if @job is not :running or now >= @done_at { return @level }
  if @kind is not :pump { return @level_before }

  started = @done_at - ticks_for(@level - @level_before, @pace)
  u32(@level_before + (now - started) * @microliters_per_tick)
}

pub inline fn Instrument.start(edit self, command: Command, now: Int) -> StartReply {
  if @job is :running and now < @done_at { return :fault(:busy) }
  @stop(:idle)

  ticks = @begin(command, now) else return :fault(@fault_for(command))
  @job = :running
  :working(ticks)
}

// Goes straight from a job that's done to the next. If it can't, it changes nothing.
pub inline fn Instrument.start_next(edit self, command: Command, now: Int) -> Positive32? {
  if now >= @done_at { @begin(command, now) } else { none }
}

inline fn Instrument.begin(edit self, command: Command, now: Int) -> Positive32? {
  if @obeyed_opcode != Int(command.opcode) { return none }
  amount = @amount_of(command)
  target = (@level & @kept_bits) + amount
  if amount > @max_amount or target > @max_level { return none }

  @level_before = @level
  @level = u32(target)
  ticks = ticks_for((target - @level_before).abs(), @pace)
  @done_at = now + ticks
  ticks
}

inline fn Instrument.amount_of(self, command: Command) -> Int {
  Int(command.argument) * @units_per_argument
}

// Says why a command couldn't begin.
fn Instrument.fault_for(self, command: Command) -> Fault {
  if @is_jammed { return :jammed }
  if @opcode != command.opcode { return :unsupported }
  if @amount_of(command) > @max_amount { :out_of_range } else { :empty }
}

pub inline fn Instrument.collect(edit self, now: Int) -> FinalReply {
  is_done = now >= @done_at
  if not is_done and @job is not :stalled { panic("a result was collected before it was due") }
  @stop(:idle)
  if is_done { :done } else { :fault(:jammed) }
}

inline fn Instrument.stop(edit self, job: Job) {
  @job = job
  @done_at = no_time
}

// A jam stops an unfinished job where it is. Clearing the jam doesn't resume it.
pub fn Instrument.set_jammed(edit self, is_jammed: Bool, now: Int) {
  @is_jammed = is_jammed
  @obeyed_opcode = if not is_jammed and @opcode is some(opcode) {
    u8(Int(opcode))
  } else {
    no_opcode
  }

  if is_jammed and @job is :running and now < @done_at {
    @level = @level_at(now)
    @stop(:stalled)
  }
}

// Without power a pump stops where it is, a valve springs closed and a stirrer stops. Returns
// how much it has dispensed.
pub fn Instrument.power_off(edit self, now: Int) -> ignorable u32 {
  @level = @level_at(now) & @kept_bits
  @stop(:idle)
  @level
}
