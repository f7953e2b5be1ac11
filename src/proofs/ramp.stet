// Why a tick's step keeps to its pace once it's rounded. Each move here is in counts. The static
// pressure and the difference are each rounded toward zero, and the pitot hose moves by their sum.
part of ramp

// Whether a tick may move the static pressure and the difference that far.
spec fn keeps_to_pace(static: Int, difference: Int, pace: Pace) -> Bool {
  static.abs() <= pace.static
    and difference.abs() <= pace.difference
    and (static + difference).abs() <= pace.pitot
}

spec fn rounded(counts: Int, share: Share) -> Int { counts * share.part / share.whole }

// If the pace allows a share of a move, then it allows that share once it's rounded.
proof fn share_keeps_to_pace(static: Int, difference: Int, share: Share, pace: Pace) {
  require pace.allows(static, difference, share)
  claim keeps_to_pace(rounded(static, share), rounded(difference, share), pace)

  // The static pressure and the difference are each rounded once.
  rounded_shares_fit(static, 0, share, pace.static)
  rounded_shares_fit(difference, 0, share, pace.difference)

  // The pitot hose gets both roundings.
  rounded_shares_fit(static, difference, share, pace.pitot)
}

// This is about a move whose share `most` is too much for one tick, and which is divided into as
// few equal steps as the pace allows.
proof fn first_step_is_right(static: Int, difference: Int, ticks: Int, most: Share, pace: Pace) {
  require not pace.allows(static, difference, most)
  require ticks == pace.fewest_ticks(static, difference)
  claim keeps_to_pace(static / ticks, difference / ticks, pace)
  claim is_longest_step(static, ticks) and is_longest_step(difference, ticks)
  claim is_step_within(static, ticks, most) and is_step_within(difference, ticks, most)

  // Each of the three pressures keeps to its pace.
  equal_steps_fit(static, 0, ticks, pace.static)
  equal_steps_fit(difference, 0, ticks, pace.difference)
  equal_steps_fit(static, difference, ticks, pace.pitot)

  // A ramp with more steps has shorter ones.
  fewer_steps_are_longer(static, ticks)
  fewer_steps_are_longer(difference, ticks)

  // `most` is too much for one of the three, so it's at least one step of the way.
  too_large_a_share(static, pace.static, ticks, most)
  too_large_a_share(difference, pace.difference, ticks, most)
  too_large_a_share(static + difference, pace.pitot, ticks, most)

  // So the step is within `most` for the static pressure, and for the difference.
  step_is_within_share(static, ticks, most)
  step_is_within_share(difference, ticks, most)
}

// Whether no step is longer, when the move is divided into that many or more.
spec fn is_longest_step(counts: Int, ticks: Int) -> Bool {
  every more: Int {
    if more >= ticks >= 1 { (counts / ticks).abs() >= counts.abs() / more }
  }
}

// Whether one of that many equal steps goes no further than the share.
spec fn is_step_within(counts: Int, ticks: Int, share: Share) -> Bool {
  ticks >= 1 and (counts / ticks).abs() * share.whole <= counts.abs() * share.part
}

// If a share of a move fits in a tick, then it still does when its two parts are rounded.
proof fn rounded_shares_fit(a: Int, b: Int, share: Share, counts_per_tick: Int) {
  require (a + b).abs() * share.part <= counts_per_tick * share.whole
  claim (rounded(a, share) + rounded(b, share)).abs() <= counts_per_tick
}

// However its two parts are rounded, a share of a move doesn't go backward or overshoot.
proof fn rounded_share_is_on_the_way(a: Int, b: Int, share: Share) {
  spec step = rounded(a, share) + rounded(b, share)
  claim 0 <= step <= a + b or a + b <= step <= 0
}

// If a move fits in so many ticks, then each equal step does when its two parts are rounded.
proof fn equal_steps_fit(a: Int, b: Int, ticks: Int, counts_per_tick: Int) {
  require counts_per_tick >= 1 and ticks >= 1 and ticks >= (a + b).abs().ceil_div(counts_per_tick)
  claim (a / ticks + b / ticks).abs() <= counts_per_tick
}

proof fn fewer_steps_are_longer(counts: Int, ticks: Int) {
  require ticks >= 1
  claim is_longest_step(counts, ticks)
}

// If a move fits in so many ticks, then a share that's too much for one is at least 1 / ticks.
proof fn too_large_a_share(counts: Int, counts_per_tick: Int, ticks: Int, share: Share) {
  require counts_per_tick >= 1 and ticks >= 1 and ticks >= counts.abs().ceil_div(counts_per_tick)
  claim if counts.abs() * share.part > counts_per_tick * share.whole {
    ticks * share.part >= share.whole
  }
}

proof fn step_is_within_share(counts: Int, ticks: Int, share: Share) {
  require ticks >= 1 and ticks * share.part >= share.whole
  claim is_step_within(counts, ticks, share)
}
