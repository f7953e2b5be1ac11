import ./examples { example_bench, example_table }
import ./pressure { Pressure }

const air: AirTable = example_table()

fn TestSet.settle(edit self) {
  while not @is_stable() { @tick(air) }
}

fn stable_at(static: Pressure, difference: Difference) -> TestSet {
  var set = TestSet.new(example_bench())
  set.aim(static, difference)
  set.settle()
  set
}

test "the vent opens with both hoses at the edge of the window" {
  var set = each(stable_at(101_275, 100), stable_at(101_375, -100))
  set.vent()
  expect set.status() == :vented and set.hoses == Hoses { static: 101_325, pitot: 101_325 }
}

test "the vent stays shut if either hose is one count outside the window" {
  var set = each(
    stable_at(101_274.999, 50),
    stable_at(101_375.001, -50),
    stable_at(101_325, 50.001),
    stable_at(101_325, -50.001),
  )
  expect set.vent() fails Refusal.not_near_ground
}

test "holding or going to ground leaves an open vent open" {
  var set = TestSet.new(example_bench())
  set.hold()
  set.go_to_ground()
  expect set.status() == :vented
}

test "a leak check is abandoned if the leak is faster than the instrument allows" {
  var set = stable_at(51_325, 1000)
  set.set_leaks(static: 60, pitot: 60)  // 500 Pa/s, which the pump can hold
  set.start_leak_check(10)
  set.tick(air)
  expect set.leak_report() fails Refusal.check_abandoned
  expect set.hoses == set.target
}

test "a second ago is ten ticks ago, and the time before the start was spent at rest" {
  var set = TestSet.new(example_bench())
  set.aim(21_325, 0)
  for ticks in 0..30 {
    expect set.hoses_a_second_ago().static == 101_325 - Pressure(40) * max(ticks - 10, 0)
    set.tick(air)
  }
}

test "a target may be at a limit, but not a count beyond it" {
  var set = TestSet.new(example_bench())
  set.set_limit(:altitude, 90_000)
  set.set_limit(:airspeed, 4000)
  expect set.aim(89_999.999, 4000) fails Refusal.static_limit
  expect set.aim(90_000, 4000.001) fails Refusal.difference_limit
  set.aim(90_000, 4000)
}

test "a limit may be at the bench file's, but not a count beyond it" {
  var set = TestSet.new(example_bench())
  expect set.set_limit(:altitude, 10_999.999) fails Refusal.static_limit
  expect set.set_limit(:airspeed, 36_000.001) fails Refusal.difference_limit
  set.set_limit(:altitude, 11_000)
  set.set_limit(:airspeed, 36_000)
  expect set.limits == ClientLimits { min_static: 11_000, max_difference: 36_000 }
}

test "a limit has to leave room for both ends of a ramp" {
  var set = TestSet.new(example_bench())
  set.aim(90_000, 4000)
  if each(false, true) {
    set.settle()
    set.go_to_ground()
  }

  expect set.set_limit(:altitude, 90_000.001) fails Refusal.static_limit
  expect set.set_limit(:airspeed, 3999.999) fails Refusal.difference_limit
  set.set_limit(:altitude, 90_000)
  set.set_limit(:airspeed, 4000)
}

test "a limit has to leave room for the ground, wherever the hoses are" {
  var set = stable_at(105_000, -100)
  expect set.set_limit(:altitude, 101_325.001) fails Refusal.static_limit
  expect set.set_limit(:airspeed, -0.001) fails Refusal.difference_limit
  set.set_limit(:altitude, 101_325)
  set.set_limit(:airspeed, 0)
  set.go_to_ground()
  set.settle()
  set.vent()
}

test "a leak check is abandoned before it passes a limit, even one that's set meanwhile" {
  var set = stable_at(91_325, 0)
  set.set_leaks(static: 0, pitot: 60)  // This is about 10 Pa in a tick.
  set.start_leak_check(10)
  set.watch(1)
  expect set.set_limit(:airspeed, 9.999) fails Refusal.difference_limit
  set.set_limit(:airspeed, 19.99)
  set.watch(1)
  expect set.status() == :checking and set.hoses.difference() == 19.99
  set.watch(1)
  expect set.leak_report() fails Refusal.check_abandoned
}

type SomeStatic = Pressure where 10_000 <= it <= 107_000
type SomeDifference = Difference where -300 <= it <= 37_000
type SomeRate = ClientRate where 0.54 <= it <= 328_083.99  // from 1 km/h/min to 100,000 m/min
type PumpRate = Pressure where 100 <= it <= 2000

type Action =
  | aim(SomeStatic?, SomeDifference?)
  | set_leaks(Leak?, Leak?)
  | set_rate(Quantity, SomeRate?)
  | limit_altitude(SomeStatic?)
  | limit_airspeed(SomeDifference?)
  | check(u8)
  | hold
  | go_to_ground
  | vent
  | pass_ticks(u8)
  | wait_a_minute

fn TestSet.attempt(edit self, action: Action) {
  match action {
    :aim(static, difference) => @aim(static, difference)
    :set_leaks(static, pitot) => @set_leaks(static, pitot)
    :set_rate(quantity, rate) => @set_rate(quantity, rate)
    :limit_altitude(static) => @set_limit(:altitude, static)
    :limit_airspeed(difference) => @set_limit(:airspeed, difference)
    :check(seconds) => @start_leak_check(Int(seconds) + 1)
    :hold => @hold()
    :go_to_ground => @go_to_ground()
    :vent => @vent()
    :pass_ticks(ticks) => @watch(Int(ticks))
    :wait_a_minute => @watch(600)
  }
}

// Lets time pass, and checks the example instrument's limits by their numbers, and the clients'
// too.
fn TestSet.watch(edit self, ticks: Int) {
  for _ in 0..ticks {
    before = @hoses
    @tick(air)
    expect -200 <= @hoses.pitot - @hoses.static <= 36_000 and 11_000 <= @hoses.static <= 106_000
    if @limits.min_static is some(lowest) { expect @hoses.static >= lowest }
    if @limits.max_difference is some(highest) { expect @hoses.pitot - @hoses.static <= highest }
    expect (@hoses.static - before.static).abs() <= 40
    expect ((@hoses.pitot - before.pitot) - (@hoses.static - before.static)).abs() <= 25
  }
}

test "after any session the instrument is unharmed, and the ground is reached in good time" (
  static_rate: PumpRate,
  pitot_rate: PumpRate,
  actions: List<Action>,
) {
  var bench = example_bench()
  bench.pump.static_rate = static_rate
  bench.pump.pitot_rate = pitot_rate
  var set = TestSet.new(bench)
  for action in actions {
    set.attempt(action) catch Refusal(_) {}
  }

  // No hose can be more than 98,325 Pa from the ground, and no limit is under 100 Pa/s.
  set.go_to_ground()
  set.watch(9840)
  expect set.hoses == Hoses { static: 101_325, pitot: 101_325 }
  set.vent()
}

// Returns how many ticks the hoses take to reach their target.
fn TestSet.arrive(edit self) -> Int {
  var ticks = 0
  while @hoses != @target {
    @watch(1)
    ticks += 1
  }

  ticks
}

test "a rate holds from the ground to 35,000 ft and back, against any leak that the pump can beat" {
  var set = TestSet.new(example_bench())
  set.set_leaks(static: each(0, 100), pitot: each(0, 80))
  set.set_rate(:altitude, 3500)
  for static in [Pressure(23_842.3), 101_325] {
    set.aim(static, 0)
    expect 5999 <= set.arrive() <= 6000
  }
}

test "the slowest rate doesn't stall a ramp, where it's less than a count in a tick" {
  var set = stable_at(11_597.2, 0)
  set.set_rate(:altitude, 1)
  set.aim(11_597, 0.01)
  expect set.arrive() == 200
}

test "`ground` ignores the rates until the target changes" {
  var set = stable_at(97_325, 0)
  set.set_rate(:altitude, 1)
  if each(false, true) { set.aim(101_325, 0) }
  set.go_to_ground()
  set.aim(101_325, 0)
  expect set.aim(1000, 0) fails Refusal.static_limit
  set.set_rate(:airspeed, 1)
  set.watch(50)
  expect set.hoses.static == 99_325

  // Either of these changes the target, so the rest of the way down keeps to the rate.
  if each(false, true) { set.hold() } else { set.aim(101_325, 0.001) }
  set.aim(101_325, 0)
  set.watch(50)
  expect set.hoses.static == 99_325.35
}

test "the pump keeps to the rates when it takes over from a leak check" {
  var set = stable_at(91_325, 0)
  set.set_rate(:altitude, 60)
  set.set_leaks(static: 60, pitot: 0)  // This is about 10 Pa in a tick, so 21 would pass -200 Pa.
  set.start_leak_check(10)
  set.watch(20)
  expect set.status() == :checking
  leaked_to = set.hoses.static
  set.watch(1)
  expect set.leak_report() fails Refusal.check_abandoned
  expect leaked_to - set.hoses.static == 0.341  // A foot is 3.4012 Pa here.
}
