// Tells bands that agree along an overlap from one seam, which can outweigh them all.
import ./match_rules {
  Totals, agree_without_any_seam, least, most, pooled_pearson, totals, varies,
  varies_without_any_seam,
}
import ./overlap { Overlap }
import ./profile { Point }
import ./similarity

// A seam could lie anywhere, so each run of this many points is left out in turn. That's 3 cm.
const seam_points = 12
const min_correlation = 0.5

// Whether the rest still correlates, wherever a seam lies. The parts on either side of it have
// their own means, since a seam may join two cloths.
pub fn correlates_around_any(shared: Overlap) -> Bool {
  spec pairs = shared.pairs()
  claim result == agree_without_any_seam(pairs)

  size = shared.size()
  if size < seam_points { return false }
  running = running_sums(shared)
  for start in 0..size - seam_points + 1 {
    (before, after) = (running[start], running[size].minus(running[start + seam_points]))
    prove before.totals() == totals(pairs[..start])
      and after.totals() == totals(pairs[start + 12..])
    if not (pooled_correlation(before, after) >= min_correlation) { return false }
  }

  true
}

// Whether the cloth still varies on one side or the other, wherever a seam lies. In a short
// overlap, a seam can have enough of the points to pass for bands.
pub fn varies_around_any(points: [Point]) -> Bool {
  claim result == varies_without_any_seam(points)

  (before, after) = (even_length(points), even_length(points.reversed()))

  before + seam_points + after < points.size
}

// Returns how many points go by, before one is surely 1% from an earlier one.
fn even_length(points: [Point]) -> Size {
  claim result <= points.size
  claim every end in 0..=points.size { varies(points, 0, end) == (end > result) }

  var loosest: Size = 0, tightest: Size = 0
  for done, point in points {
    invariant loosest < max(done, 1) and tightest < max(done, 1) and not varies(points, 0, done)
    invariant every i in 0..done {
      least(points[i]) <= least(points[loosest]) and most(points[i]) >= most(points[tightest])
    }

    if at_least(point) > at_least(points[loosest]) { loosest = done }
    if at_most(point) < at_most(points[tightest]) { tightest = done }
    if 100 * at_least(points[loosest]) >= 101 * at_most(points[tightest]) { return done }
  }

  points.size
}

fn at_least(point: Point) -> Int { point.spacing - point.margin }
fn at_most(point: Point) -> Int { point.spacing + point.margin }

// It's NaN if either side has nothing that varies. The sums are exact, so rounding can't hide that.
fn pooled_correlation(before: Sums, after: Sums) -> F64 {
  claim identical(result, pooled_pearson(before.totals(), after.totals()))

  // Each part's spread is scaled by its own size, so this scales it by the other's too.
  (left, right) = (before.spread(), after.spread())
  (left_scale, right_scale) = (max(after.n, 1), max(before.n, 1))
  similarity.correlation_from(
    F64(left_scale * left.ab + right_scale * right.ab),
    F64(left_scale * left.aa + right_scale * right.aa),
    F64(left_scale * left.bb + right_scale * right.bb),
  )
}

// Sums over some pairs, with a for the first one's spacing and b for the second's.
data Sums { n: i128 = 0, a: i128 = 0, b: i128 = 0, aa: i128 = 0, ab: i128 = 0, bb: i128 = 0 }

// The sums of products once the means are taken away, times the number of pairs.
data Spread { aa: i128, ab: i128, bb: i128 }

// Returns the sums of the first i pairs, for each i from none to all of them.
fn running_sums(shared: Overlap) -> List<Sums> {
  claim result.size == shared.size() + 1
  claim every i, sums in result { sums.totals() == totals(shared.pairs()[..i]) }

  var running: List<Sums> = [Sums {}]
  for done, point in shared.first {
    running.push(running[done].plus(point.spacing, shared.second[done].spacing))
  }

  running
}

fn Sums.plus(self, a: i128, b: i128) -> Sums {
  Sums { n: @n + 1, a: @a + a, b: @b + b, aa: @aa + a * a, ab: @ab + a * b, bb: @bb + b * b }
}

fn Sums.minus(self, part: Sums) -> Sums {
  Sums {
    n: @n - part.n,
    a: @a - part.a,
    b: @b - part.b,
    aa: @aa - part.aa,
    ab: @ab - part.ab,
    bb: @bb - part.bb,
  }
}

fn Sums.spread(self) -> Spread {
  Spread { aa: @n * @aa - @a * @a, ab: @n * @ab - @a * @b, bb: @n * @bb - @b * @b }
}

spec fn Sums.totals(self) -> Totals { Totals { n: @n, a: @a, b: @b, aa: @aa, ab: @ab, bb: @bb } }
