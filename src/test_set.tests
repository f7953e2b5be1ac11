import ./examples { example_bench }

fn TestSet.settle(edit self) {
  while not @is_stable() { @tick() }
}

fn stable_at(static: Difference, difference: Difference) -> TestSet {
  var set = TestSet.new(example_bench())
  set.aim(static, difference)
  set.settle()
  set
}

test "the vent opens with both hoses at the edge of the window" {
  var set = each(stable_at(101_275, 100), stable_at(101_375, -100))
  set.vent()
  expect set.status() == :vented and set.hoses == Hoses { static: 101_325, pitot: 101_325 }
}

test "the vent stays shut if either hose is one count outside the window" {
  var set = each(
    stable_at(101_274.999, 50),
    stable_at(101_375.001, -50),
    stable_at(101_325, 50.001),
    stable_at(101_325, -50.001),
  )
  expect set.vent() fails Refusal.not_near_ground
}

test "holding or going to ground leaves an open vent open" {
  var set = TestSet.new(example_bench())
  set.hold()
  set.go_to_ground()
  expect set.status() == :vented
}

test "a leak check is abandoned if the leak is faster than the instrument allows" {
  var set = stable_at(51_325, 1000)
  set.set_leaks(static: 60, pitot: 60)  // 500 Pa/s, which the pump can hold
  set.start_leak_check(10)
  set.tick()
  expect set.leak_report() fails Refusal.check_abandoned
  expect set.hoses == set.target
}
