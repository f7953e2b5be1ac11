// A curve made of straight lines between points.
part proofs/curve

pub type Coordinate = Int where -1_000_000_000 <= it <= 1_000_000_000
pub data Point { x: Coordinate, y: Coordinate }

pub type Curve { points: List<Point> }
  claim @points.size >= 2 and goes_right(@points)

spec fn goes_right(points: [Point]) -> Bool {
  every i in 1..points.size { points[i - 1].x < points[i].x }
}

// Whether (x, y) is between the two points, and within a half of the line that joins them.
spec fn is_on_segment(left: Point, right: Point, x: Int, y: Int) -> Bool {
  width = right.x - left.x
  miss = (y - left.y) * width - (x - left.x) * (right.y - left.y)
  left.x <= x <= right.x and -width <= 2 * miss <= width
}

// Returns none unless there are at least two points, and each is to the right of the last.
pub fn Curve.through(points: [Point]) -> Curve? {
  claim (result is not none) == (points.size >= 2 and goes_right(points))
  claim if result is some(curve) { curve.points == points }

  if points.size < 2 { return none }
  for i in 1..points.size {
    if points[i - 1].x >= points[i].x { return none }
  }

  Curve { points }
}

// Returns none beyond the curve's ends, since a guess there could be far out.
pub fn Curve.y_at(self, x: Int) -> Coordinate? {
  claim (result is not none) == (@points[0].x <= x <= @points[@points.size - 1].x)
  claim if result is some(y) {
    any i in 1..@points.size { is_on_segment(@points[i - 1], @points[i], x, y) }
  }

  if x < @points[0].x or x > @points[@points.size - 1].x { return none }
  end = @segment_end(x)
  interpolate(@points[end - 1], @points[end], x)
}

// A number that hasn't been rounded.
pub data Fraction { numerator: Int, denominator: Int }
  where -2_000_000_000_000_000_000 <= numerator <= 2_000_000_000_000_000_000,
    1 <= denominator <= 2_000_000_000

spec fn is_at_most(a: Fraction, b: Fraction) -> Bool {
  a.numerator * b.denominator <= b.numerator * a.denominator
}

pub spec fn lies_between(first: Fraction, middle: Fraction, last: Fraction) -> Bool {
  (is_at_most(first, middle) and is_at_most(middle, last))
    or (is_at_most(last, middle) and is_at_most(middle, first))
}

// Whether (x, y) is on the line between the two points.
spec fn is_exactly_on_segment(left: Point, right: Point, x: Int, y: Fraction) -> Bool {
  width = right.x - left.x
  left.x <= x <= right.x
    and y.denominator == width
    and y.numerator == left.y * width + (x - left.x) * (right.y - left.y)
}

// This is for measuring how far y moves, so beyond the curve's ends it stays level.
pub fn Curve.exact_y_at(self, x: Int) -> Fraction {
  claim never panics
  claim terminates
  spec nearest = max(@points[0].x, min(x, @points[@points.size - 1].x))
  claim any i in 1..@points.size {
    is_exactly_on_segment(@points[i - 1], @points[i], nearest, result)
  }

  within = x.clamp(@points[0].x, @points[@points.size - 1].x)
  end = @segment_end(within)
  left = @points[end - 1]
  right = @points[end]
  Fraction {
    numerator: left.y * (right.x - within) + right.y * (within - left.x),
    denominator: right.x - left.x,
  }
}

// Returns the index of the point that ends a segment with this x on it.
fn Curve.segment_end(self, x: Int) -> Int {
  proved require @points[0].x <= x <= @points[@points.size - 1].x
  claim never panics
  claim terminates
  claim 1 <= result < @points.size and @points[result - 1].x <= x <= @points[result].x

  var low = 0, high = @points.size - 1
  while high - low > 1 {
    // The search keeps x between these two points, until they're neighbors.
    invariant 0 <= low < high < @points.size and @points[low].x <= x <= @points[high].x

    middle = (low + high) / 2
    if @points[middle].x <= x { low = middle } else { high = middle }
  }

  high
}

fn interpolate(left: Point, right: Point, x: Int) -> Coordinate {
  require left.x <= x <= right.x and left.x < right.x
  claim is_on_segment(left, right, x, result)
  claim min(left.y, right.y) <= result <= max(left.y, right.y)

  width = right.x - left.x
  left.y + ((x - left.x) * (right.y - left.y) + width / 2).floor_div(width)
}

// Whether y only rises, or only falls.
pub fn Curve.never_turns(self) -> Bool {
  claim result == (heads(@points, true) or heads(@points, false))

  var rises = true, falls = true
  for i in 1..@points.size {
    rises = rises and @points[i - 1].y <= @points[i].y
    falls = falls and @points[i - 1].y >= @points[i].y
  }

  rises or falls
}

spec fn heads(points: [Point], up: Bool) -> Bool {
  every i in 1..points.size {
    if up { points[i - 1].y <= points[i].y } else { points[i - 1].y >= points[i].y }
  }
}

// On a curve that never turns, an x between two others has its y between theirs.
pub proof fn stays_between(curve: Curve, a: Int, b: Int, c: Int) {
  require curve.never_turns(), a <= b <= c or c <= b <= a
  claim lies_between(curve.exact_y_at(a), curve.exact_y_at(b), curve.exact_y_at(c))

  up = heads(curve.points, true)
  keeps_order(curve, up, min(a, c), b)
  keeps_order(curve, up, b, max(a, c))
}

test "a curve passes through its points, and stops at its ends" {
  points = [Point { x: -10, y: 100 }, Point { x: 0, y: 0 }, Point { x: 3, y: 2 }]
  curve = Curve.through(points) else panic("the points go right")
  for point in points { expect curve.y_at(point.x) == point.y }
  expect curve.y_at(-4) == 40 and curve.y_at(1) == 1 and curve.y_at(2) == 1
  expect curve.y_at(-11) is none and curve.y_at(4) is none
}

test "an exact y isn't rounded, and is level beyond the ends" {
  points = [Point { x: 0, y: 10 }, Point { x: 3, y: 12 }, Point { x: 4, y: 20 }]
  curve = Curve.through(points) else panic("the points go right")
  for (x, thirds) in [(-5, 30), (0, 30), (1, 32), (2, 34), (3, 36), (4, 60), (9, 60)] {
    y = curve.exact_y_at(x)
    expect 3 * y.numerator == thirds * y.denominator
  }
}
