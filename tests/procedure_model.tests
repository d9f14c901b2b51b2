// Compares a runner with a plain model, which has no reservations and no agenda. It keeps every
// procedure and every transfer for good, and looks through them all on every tick.

import benchbus { Bus, DeviceId, TransferId }
import random
import ../bench { Bench, PartId, root }
import ../catalog
import ../description { Description }
import ../drivers { Driver, Rejection, Request }
import ../procedure { Action, Outcome, Procedure, Stage }
import ../protocol { Address, Command, FinalReply, RootHub, Socket, StartReply, Wire }
import ../runner { ProcedureId, Report, Runner }
import ./helpers { drain }

// A bench whose parts are replugged or jammed between any two calls, and whose replies get lost.
type Shaky {
  bench: Bench,
  rng: random.Rng,
  chance: F64,
  places: List<(PartId, PartId, u8)>,  // A part, its hub and its port.
  commands: List<(Address, Command)> = [],
  latest_starts: Map<Address, (Command, StartReply?)> = Map(),  // With the reply that was heard.
}

fn Shaky.new(seed: Int, chance: F64) -> Shaky {
  var bench = Bench(7)
  hub = bench.plug_new(catalog.hub(0, 3), root, 6)
  var places: List<(PartId, PartId, u8)> = [(hub, root, 6)]
  for port in 0..6 {
    above = if port < 3 { hub } else { root }
    blueprint =
      [catalog.syringe_pump(0, 9_000_000), catalog.valve(0, 3), catalog.stirrer(0)][port % 3]
    places.push((bench.plug_new(blueprint, above, u8(port)), above, u8(port)))
  }

  Shaky { bench, rng: random.new(seed), chance, places }
}

fn Shaky.shake(edit self) {
  (part, hub, port) = @places[@rng.below(@places.size)]
  @bench.set_jammed(part, @rng.chance(2.0 * @chance))
  if not @rng.chance(@chance) { return }
  @bench.unplug(part) catch _ { panic("it's plugged in") }
  @bench.plug(part, hub, port) catch _ { panic("its port is free") }
}

Shaky is Wire {
  fn reset(edit self) -> RootHub { @bench.reset() }
  fn next_change(edit self) -> Socket? { @bench.next_change() }
  fn assign(edit self, socket: Socket, address: Address) -> Bool { @bench.assign(socket, address) }
  fn describe(edit self, address: Address) -> List<u8>? { @bench.describe(address) }

  fn tick(edit self) {
    @shake()
    @bench.tick()
  }

  fn start(edit self, address: Address, command: Command) -> StartReply? {
    @commands.push((address, command))
    @shake()
    reply = @bench.start(address, command)
    heard = if @rng.chance(@chance) { none } else { reply }
    @latest_starts[address] = (command, heard)
    heard
  }

  fn collect(edit self, address: Address) -> FinalReply? {
    @shake()
    reply = @bench.collect(address)
    if @rng.chance(@chance) { none } else { reply }
  }
}

type Begun { tick: Int, transfers: List<TransferId> }

// What came of a failure.
type Fate =
  | undecided
  | retried
  | retried_in_closing
  | out_of_retries
  | maybe_given
  | pump_running
  | too_late

type Job {
  id: ProcedureId,
  plan: Procedure,
  stages: List<Begun> = [],
  closing: List<TransferId>? = none,
  closing_began: Int? = none,
  causes: List<Outcome> = [],
  failures: List<(Action, Fate)> = [],
  has_ended: Bool = false,
}

fn actions_of(stage: Stage) -> List<Action> {
  if stage is :requests(actions) { actions } else { [] }
}

fn Job.devices(self) -> List<DeviceId> {
  (@plan.stages.flat_map(actions_of) + @plan.closing).map(action => action.0)
}

fn Job.transfers(self) -> List<TransferId> {
  @stages.flat_map(stage => stage.transfers) + (@closing else [])
}

// Returns the transfers of the stage or the closing that it's in, retries and all.
fn Job.latest_transfers(self) -> List<TransferId> {
  @closing else @stages[@stages.size - 1].transfers
}

type Model {
  bus: Bus<Shaky>,
  jobs: List<Job> = [],
  pending: Map<TransferId, DeviceId> = Map(),
  actions: List<Action> = [],  // By transfer.
  completed: Set<TransferId> = Set(),
  events: Deque<Text> = Deque(),
}

fn Model.submit(edit self, action: Action) -> TransferId {
  transfer = @bus.submit(action.0, action.1) catch _ { panic("the request is a good one") }
  @pending[transfer] = action.0
  @actions.push(action)
  transfer
}

fn is_named(jobs: [Job], device: DeviceId) -> Bool {
  jobs.any(job => not job.has_ended and job.devices().has(device))
}

fn Model.tries(self, action: Action, transfers: [TransferId]) -> List<TransferId> {
  transfers.filter(transfer => @actions[Int(transfer)] == action)
}

fn Model.has_completed(self, action: Action, transfers: [TransferId]) -> Bool {
  @tries(action, transfers).any(transfer => @completed.has(transfer))
}

fn Model.unclosed(self, job: Job) -> List<DeviceId> {
  if job.stages.is_empty() { return [] }
  transfers = job.closing else []
  job.plan.closing.filter(action => not @has_completed(action, transfers)).map(action => action.0)
}

fn Model.finished_stages(self, job: Job) -> Size {
  var count = 0
  for n, begun in job.stages {
    count += Int(match job.plan.stages[n] {
      :requests(actions) => actions.all(action => @has_completed(action, begun.transfers))
      :pause(ticks) => begun.tick + ticks <= (job.closing_began else @bus.now())
    })
  }

  count
}

fn Model.step(edit self) {
  @bus.step()
  @take_events()
  for n in 0..@jobs.size {
    @retry(n)
    while not @jobs[n].has_ended and @move_on(n) {}
  }
}

fn Model.take_events(edit self) {
  for event in drain(edit @bus) {
    @events.push_back("{event}")
    if event is :ended(_, transfer, outcome) {
      @pending.swap_remove(transfer)
      if outcome is :completed { @completed.add(transfer) }
    }

    for n in 0..@jobs.size {
      match event {
        :ended(id, transfer, :failed(fault)) if @jobs[n].transfers().has(transfer) => {
          action = @actions[Int(transfer)]
          fate = @fate_of(action, @jobs[n])
          @jobs[n].failures.push((action, fate))
          if fate is not :undecided { @jobs[n].causes.push(:failed(id, fault)) }
        }
        :removed(id) if @jobs[n].devices().has(id) => @jobs[n].causes.push(:removed(id))
        else => {}
      }
    }
  }
}

fn Model.fate_of(self, failed: Action, job: Job) -> Fate {
  if @tries(failed, job.latest_transfers()).size > job.plan.retries { return :out_of_retries }
  (command, reply) = @bus.bench.latest_starts[failed.0.address]
  is_dose = failed.1 is :dose(_) or command.opcode is :dose | :push
  match reply {
    _ if not is_dose => :undecided
    some(:fault(:busy)) => :pump_running
    some(:fault(_)) => :undecided
    some(:working(_)) | none => :maybe_given
  }
}

fn Model.retry(edit self, n: Int) {
  for at, (action, fate) in copy @jobs[n].failures {
    if fate is not :undecided { continue }
    if @jobs[n].closing is none and not @jobs[n].causes.is_empty() {
      @jobs[n].failures[at].1 = :too_late
      continue
    }

    transfer = @submit(action)
    edit job = @jobs[n]
    if edit job.closing is some(transfers) {
      transfers.push(transfer)
      job.failures[at].1 = :retried_in_closing
    } else {
      job.stages[job.stages.size - 1].transfers.push(transfer)
      job.failures[at].1 = :retried
    }
  }
}

// Makes a procedure's next move, if it has one.
fn Model.move_on(edit self, n: Int) -> Bool {
  job = copy @jobs[n]
  finished_stages = @finished_stages(job)
  if job.causes.is_empty() and finished_stages < job.plan.stages.size {
    if finished_stages < job.stages.size { return false }
    if job.devices().any(id => is_named(@jobs[..n], id) or @pending.values().has(id)) {
      return false
    }

    transfers = actions_of(job.plan.stages[finished_stages]).map(action => @submit(action))
    @jobs[n].stages.push(Begun { tick: @bus.now(), transfers })
  } else if job.transfers().any(transfer => @pending.has(transfer)) {
    return false
  } else if job.closing is none and not job.stages.is_empty() {
    possible = job.plan.closing.filter(action => @bus.attached().has(action.0))
    transfers = possible.map(action => @submit(action))
    @jobs[n].closing = transfers
    @jobs[n].closing_began = @bus.now()
  } else {
    @jobs[n].has_ended = true
    outcome = job.causes.first() else :completed
    report = Report { id: job.id, finished_stages, outcome, unclosed: @unclosed(job) }
    @events.push_back("{runner.Event.procedure_ended(report)}")
  }

  true
}

// Makes the command that the device knows, whatever was asked for.
fn translate_any(device: Description, request: Request) -> Command fails Rejection {
  argument: u32 = match request {
    :dose(microliters) => microliters / 5
    :switch(position) => position
    :stir(rpm) => rpm / 50
  }

  match device.kind() {
    :pump => Command { opcode: :push, argument }
    :valve => Command { opcode: :turn, argument: argument % 4 }
    :stirrer | :hub => Command { opcode: :spin, argument: 50 * argument }
  }
}

fn shaky_bus(seed: Int, chance: F64, has_own_driver: Bool) -> Bus<Shaky> {
  own = Driver {
    name: "own",
    matches: [:kind(:pump), :kind(:valve), :kind(:stirrer)],
    translate: translate_any,
  }

  Bus.new(Shaky(seed, chance), if has_own_driver { [own] } else { drivers.standard() })
}

type Pair {
  real: Runner<Shaky>,
  model: Model,
  rng: random.Rng,
  has_retries: Bool,
  has_own_driver: Bool,
}

// Returns a kind of device whose requests this one takes.
fn Pair.any_kind(edit self, id: DeviceId) -> description.Kind? {
  if not @has_own_driver { return @real.description(id)?.kind() }
  [description.Kind.pump, :valve, :stirrer][@rng.below(3)]
}

// Returns good requests for so many different instruments, or for all if there are fewer.
fn Pair.any_actions(edit self, count: Int) -> List<Action> {
  var ids = @real.attached().filter(id => @real.driver_name(id) is not none)
  @rng.shuffle(edit ids)
  ids.first_items(count).map(
    id => (
      id,
      match @any_kind(id) {
        some(:pump) => Request.dose(u32(5 * @rng.below(9)))
        some(:valve) => Request.switch(u8(@rng.below(4)))
        else => Request.stir(u16(@rng.below(400)))
      },
    )
  )
}

fn Pair.start(edit self) {
  var stages: List<Stage> = [:requests(@any_actions(1 + @rng.below(3)))]
  for _ in 0..@rng.below(4) {
    stages.push(
      if @rng.chance(0.5) { :pause(1 + @rng.below(5)) } else { :requests(@any_actions(1)) }
    )
  }

  @rng.shuffle(edit stages)
  var plan = Procedure { stages, closing: @any_actions(@rng.below(3)) }
  if @has_retries { plan.retries = u8(@rng.below(5)) }
  @model.jobs.push(Job { id: @real.start(plan), plan })
}

fn Pair.abort(edit self) {
  edit job = @model.jobs.get(@model.jobs.size - 1 - @rng.below(5)) else return
  if job.has_ended {
    expect @real.abort(job.id) fails :ended
  } else {
    @real.abort(job.id)
    job.causes.push(:aborted)
  }
}

fn Pair.submit(edit self) {
  (id, request) = @any_actions(1)[0]
  if is_named(@model.jobs, id) {
    expect @real.submit(id, request) fails :reserved
  } else {
    expect @real.submit(id, request) == @model.submit((id, request))
  }
}

fn Pair.step(edit self) {
  @real.step()
  @model.step()
  expect @real.bench().commands.take() == @model.bus.bench.commands.take()
  expect @real.pending_count() == @model.pending.size
  expect @real.procedure_count() == @model.jobs.count(job => not job.has_ended)
}

fn Pair.read_event(edit self) -> Bool {
  expected = @model.events.pop_front()
  expect @real.next_event().map(event => "{event}") == expected
  expected is not none
}

fn compare(
  seed: Int,
  chance: F64,
  ticks: Int,
  has_retries: Bool = false,
  has_own_driver: Bool = false,
) -> List<Job> {
  var pair = Pair {
    real: Runner.new(shaky_bus(seed, chance, has_own_driver)),
    model: Model { bus: shaky_bus(seed, chance, has_own_driver) },
    rng: random.new(seed + 1),
    has_retries,
    has_own_driver,
  }

  pair.model.take_events()
  for _ in 0..ticks {
    while pair.rng.chance(0.12) { pair.start() }
    while pair.rng.chance(0.3) { pair.submit() }
    while pair.rng.chance(0.05) { pair.abort() }
    while pair.rng.chance(0.6) and pair.read_event() {}
    pair.step()
  }

  while pair.model.jobs.any(job => not job.has_ended) { pair.step() }
  while pair.read_event() {}
  pair.model.jobs
}

test "a runner agrees with a plain model" (seed: u32) { _ = compare(seed, each(0.0, 0.03), 60) }

test "a runner agrees with the model through long sessions, which meet every ending" {
  var jobs = List<Job>()
  for seed in 0..12 { jobs += compare(seed, [0.002, 0.01, 0.04][seed % 3], 1000) }

  expect jobs.count(job => job.causes.is_empty()) >= 10
  expect jobs.count(job => job.causes.size > 1) >= 10
  for fault in [protocol.Fault.jammed, protocol.Fault.no_answer] {
    expect jobs.count(job => job.causes.first() is some(:failed(_, met)) and met == fault) >= 10
  }

  for has_begun in [false, true] {
    causes = jobs
      .filter(job => job.stages.is_empty() != has_begun)
      .flat_map(job => job.causes.first_items(1).list())
    expect causes.count(cause => cause is :aborted) >= 10
    expect causes.count(cause => cause is :removed(_)) >= 10
  }
}

test "a runner agrees with the model when procedures have retries" (seed: u32) {
  _ = compare(seed, 0.06, 60, has_retries: true)
}

test "long sessions with retries agree too, and meet all that can come of a failure" {
  var jobs = List<Job>()
  for seed in 0..96 {
    jobs += compare(seed, [0.005, 0.02, 0.05, 0.1][seed % 4], 1000, has_retries: true)
  }

  expect jobs.count(job => job.causes.is_empty() and not job.failures.is_empty()) >= 10
  failures = jobs.flat_map(job => job.failures)
  for fate in Fate.all.filter(fate => fate is not :undecided) {
    expect failures.count(failure => failure.1 == fate) >= 10
  }

  expect failures.count(((action, fate)) => action.1 is :dose(_) and fate is :retried) >= 10
}

test "a runner agrees with the model when a driver makes any command of any request" {
  for seed in 0..8 {
    _ = compare(seed, 0.06, 1000, has_retries: true, has_own_driver: true)
  }
}
