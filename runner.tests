import ./bench { root }
import ./tests/mixing { mixing_bus }

type Port = u8 where it < 4
type Call = submit(Port, Request) | replug(Port) | step | run_until_idle | next_event | restart
type Calls = List<Call> where it.size <= 40

test "with no procedures, a runner gives a bus's answers" (calls: Calls) {
  (first, parts, ids) = mixing_bus()
  (second, _, _) = mixing_bus()
  var bus = first, taken = second
  expect bus.submit(ids.water, :dose(500)) == taken.submit(ids.water, :dose(500))
  var runner = Runner.new(taken)

  for call in calls {
    match call {
      :submit(port, request) => {
        id = bus.attached()[port]
        expected = "{Int(bus.submit(id, request))}" catch why { "{why}" }
        expect ("{Int(runner.submit(id, request))}" catch why { "{why}" }) == expected
      }
      :replug(port) => {
        part = [parts.valve, parts.water, parts.dye, parts.stirrer][port]
        bus.bench.unplug(part)
        bus.bench.plug(part, root, port)
        runner.bench().unplug(part)
        runner.bench().plug(part, root, port)
      }
      :step => {
        bus.step()
        runner.step()
      }
      :run_until_idle => {
        bus.run_until_idle()
        runner.run_until_idle()
      }
      :next_event => {
        expected = bus.next_event().map(event => "{event}")
        expect runner.next_event().map(event => "{event}") == expected
      }
      :restart => {
        bus = Bus.new(take bus.bench)
        runner = Runner.new(Bus.new(runner.into_bench()))
      }
    }

    expect runner.now() == bus.now() and runner.attached() == bus.attached()
    expect runner.accepted_count() == bus.accepted_count
    expect runner.pending_count() == bus.pending_count
    expect runner.find(device => device.serial == 2) == bus.find(device => device.serial == 2)
    expect runner.description(ids.dye) == bus.description(ids.dye)
    expect runner.driver_name(ids.dye) == bus.driver_name(ids.dye)
    expect runner.socket(ids.dye) == bus.socket(ids.dye)
  }
}
