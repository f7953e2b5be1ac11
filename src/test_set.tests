import ./examples { example_bench }

fn TestSet.settle(edit self) {
  while not @is_stable() { @tick() }
}

fn stable_at(static: Difference, difference: Difference) -> TestSet {
  var set = TestSet.new(example_bench())
  set.aim(static, difference)
  set.settle()
  set
}

test "the vent opens with both hoses at the edge of the window" {
  var set = each(stable_at(101_275, 100), stable_at(101_375, -100))
  set.vent()
  expect set.status() == :vented and set.hoses == Hoses { static: 101_325, pitot: 101_325 }
}

test "the vent stays shut if either hose is one count outside the window" {
  var set = each(
    stable_at(101_274.999, 50),
    stable_at(101_375.001, -50),
    stable_at(101_325, 50.001),
    stable_at(101_325, -50.001),
  )
  expect set.vent() fails Refusal.not_near_ground
}

test "holding or going to ground leaves an open vent open" {
  var set = TestSet.new(example_bench())
  set.hold()
  set.go_to_ground()
  expect set.status() == :vented
}

test "a leak check is abandoned if the leak is faster than the instrument allows" {
  var set = stable_at(51_325, 1000)
  set.set_leaks(static: 60, pitot: 60)  // 500 Pa/s, which the pump can hold
  set.start_leak_check(10)
  set.tick()
  expect set.leak_report() fails Refusal.check_abandoned
  expect set.hoses == set.target
}

test "a second ago is ten ticks ago, and the time before the start was spent at rest" {
  var set = TestSet.new(example_bench())
  set.aim(21_325, 0)
  for ticks in 0..30 {
    expect set.hoses_a_second_ago().static == 101_325 - Pressure(40) * max(ticks - 10, 0)
    set.tick()
  }
}

type SomeStatic = Pressure where 10_000 <= it <= 107_000
type SomeDifference = Difference where -300 <= it <= 37_000
type PumpRate = Pressure where 100 <= it <= 2000

type Action =
  | aim(SomeStatic?, SomeDifference?)
  | set_leaks(Leak?, Leak?)
  | check(u8)
  | hold
  | go_to_ground
  | vent
  | pass_ticks(u8)
  | wait_a_minute

fn TestSet.attempt(edit self, action: Action) {
  match action {
    :aim(static, difference) => @aim(static, difference)
    :set_leaks(static, pitot) => @set_leaks(static, pitot)
    :check(seconds) => @start_leak_check(Int(seconds) + 1)
    :hold => @hold()
    :go_to_ground => @go_to_ground()
    :vent => @vent()
    :pass_ticks(ticks) => @watch(Int(ticks))
    :wait_a_minute => @watch(600)
  }
}

// Lets time pass, and checks the example instrument's limits by their numbers.
fn TestSet.watch(edit self, ticks: Int) {
  for _ in 0..ticks {
    before = @hoses
    @tick()
    expect -200 <= @hoses.pitot - @hoses.static <= 36_000 and 11_000 <= @hoses.static <= 106_000
    expect (@hoses.static - before.static).abs() <= 40
    expect ((@hoses.pitot - before.pitot) - (@hoses.static - before.static)).abs() <= 25
  }
}

test "after any session the instrument is unharmed, and the ground is reached in good time" (
  static_rate: PumpRate,
  pitot_rate: PumpRate,
  actions: List<Action>,
) {
  var bench = example_bench()
  bench.pump.static_rate = static_rate
  bench.pump.pitot_rate = pitot_rate
  var set = TestSet.new(bench)
  for action in actions {
    set.attempt(action) catch Refusal(_) {}
  }

  // No hose can be more than 98,325 Pa from the ground, and no limit is under 100 Pa/s.
  set.go_to_ground()
  set.watch(9840)
  expect set.hoses == Hoses { static: 101_325, pitot: 101_325 }
  set.vent()
}
