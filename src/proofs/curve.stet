// Why a curve whose points only rise, or only fall, does the same between them.
part of curve

spec fn is_in_order(a: Fraction, b: Fraction, up: Bool) -> Bool {
  if up { is_at_most(a, b) } else { is_at_most(b, a) }
}

proof fn keeps_order(curve: Curve, up: Bool, a: Int, b: Int) {
  require heads(curve.points, up), a <= b
  claim is_in_order(curve.exact_y_at(a), curve.exact_y_at(b), up)

  points = curve.points
  first = curve.exact_y_at(a)
  second = curve.exact_y_at(b)
  from = a.clamp(points[0].x, points[points.size - 1].x)
  to = b.clamp(points[0].x, points[points.size - 1].x)
  i = curve.segment_end(from)
  j = curve.segment_end(to)
  if i < j {
    // The point that ends the first segment lies between them.
    points_keep_order(points, up, i, j - 1)
    if up {
      either_side(first, points[i].y, second)
    } else {
      either_side(second, points[i].y, first)
    }
  } else if j < i {
    // Both are on the point that the two segments share.
    points_keep_order(points, up, j, i - 1)
  } else {
    segment_keeps_order(points[i - 1], points[i], from, first, to, second)
  }
}

proof fn segment_keeps_order(
  left: Point,
  right: Point,
  a: Int,
  first: Fraction,
  b: Int,
  second: Fraction,
) {
  require is_exactly_on_segment(left, right, a, first),
    is_exactly_on_segment(left, right, b, second)
  require a <= b
  claim if left.y <= right.y { is_at_most(first, second) }
  claim if left.y >= right.y { is_at_most(second, first) }
}

proof fn either_side(a: Fraction, middle: Int, b: Fraction) {
  require a.numerator <= middle * a.denominator and middle * b.denominator <= b.numerator
  claim is_at_most(a, b)
}

proof fn points_keep_order(points: [Point], up: Bool, i: Int, j: Int) {
  require goes_right(points), heads(points, up), 0 <= i <= j < points.size
  claim i == j or points[i].x < points[j].x
  claim if up { points[i].y <= points[j].y } else { points[i].y >= points[j].y }
}
