// Puts points and directions in order, exactly.
import ./plane { HalfPlane, Point, Scaled, Weight }

// A fraction's whole part, and its first 126 binary places. Weights are below 2^63, so fractions
// that differ at all differ within those. Multiplying them out would overflow an i128.
type Digits = (i128, i128)

// Sorts by x, and then by y. It's the same for every way of writing a point.
pub type Rank = (Digits, Digits)

const half_places: i128 = 1 << 63

pub spec fn is_less(first: Point, second: Point) -> Bool {
  (x, other_x) = (first.x * second.weight, second.x * first.weight)
  x < other_x or (x == other_x and first.y * second.weight < second.y * first.weight)
}

pub spec fn is_same(first: Point, second: Point) -> Bool {
  first.x * second.weight == second.x * first.weight
    and first.y * second.weight == second.y * first.weight
}

pub fn rank(point: Point) -> Rank {
  (digits(point.x, point.weight), digits(point.y, point.weight))
}

// No two points are taken for one or put the wrong way round, however close they are.
pub proof fn ranks_are_exact(first: Point, second: Point) {
  claim (rank(first) < rank(second)) == is_less(first, second)
  claim (rank(first) == rank(second)) == is_same(first, second)

  digits_are_exact(first.x, first.weight, second.x, second.weight)
  digits_are_exact(first.y, first.weight, second.y, second.weight)
}

fn digits(scaled: Scaled, weight: Weight) -> Digits {
  claim 0 <= result.1 < 1 << 126
  claim is_rounded_down(value(result), scaled, weight)

  high = scaled.floor_mod(weight) * half_places
  low = high % weight * half_places
  (scaled.floor_div(weight), high / weight * half_places + low / weight)
}

// In units of the last place.
spec fn value(number: Digits) -> Int { number.0 * (1 << 126) + number.1 }

spec fn is_rounded_down(units: Int, scaled: Int, weight: Int) -> Bool {
  units * weight <= scaled * (1 << 126) < (units + 1) * weight
}

proof fn digits_are_exact(
  first: Scaled,
  first_weight: Weight,
  second: Scaled,
  second_weight: Weight,
) {
  claim (digits(first, first_weight) < digits(second, second_weight))
    == (first * second_weight < second * first_weight)
  claim (digits(first, first_weight) == digits(second, second_weight))
    == (first * second_weight == second * first_weight)

  spec one = value(digits(first, first_weight))
  spec other = value(digits(second, second_weight))
  rounding_keeps_order(one, first, first_weight, other, second, second_weight)
  rounding_keeps_order(other, second, second_weight, one, first, first_weight)
}

proof fn rounding_keeps_order(u: Int, p: Int, q: Weight, v: Int, r: Int, s: Weight) {
  require is_rounded_down(u, p, q), is_rounded_down(v, r, s)
  claim (u < v) == (p * s < r * q)

  // Fractions that differ do so by at least 1 / (q * s), which is no less than the last place.
  prove q * s <= 1 << 126
  prove u * q * s <= p * s * (1 << 126) < (u + 1) * q * s
  prove v * q * s <= r * q * (1 << 126) < (v + 1) * q * s
}

// Orders lines by the way that they head, counterclockwise from just below due left to due left.
pub fn heads_before(first: HalfPlane, second: HalfPlane) -> Bool {
  // The half-planes that have their lines are those that head down, or due right.
  if first.has_its_line() != second.has_its_line() { return first.has_its_line() }
  plane.turn(first, second) > 0
}
