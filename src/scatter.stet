// How closely a fit suits the dots that had a say in it. Misses are in photo pixels.
pub data Scatter {
  worst: F64,
  squares: F64,  // the sum of the squared misses
  spare: Int,    // how many more coordinates there were than unknowns
}

// No dot is taken to be read more finely than this, or rounding errors would count as evidence.
const finest_reading = 0.01

pub fn of(misses: [F64], unknowns: Int) -> Scatter {
  Scatter {
    worst: misses.max() else 0.0,
    squares: misses.sum(miss => miss * miss),
    spare: 2 * misses.size - unknowns,
  }
}

// The share of `whole`'s squared misses that remains, now that some of its dots are left out.
pub fn Scatter.share_of(self, whole: Scatter) -> F64 {
  floor = finest_reading * finest_reading * F64(max(@spare, 1))
  (@squares + floor) / (whole.squares + floor)
}

// The logarithm of the chance that so little would remain, if the dots that were left out were as
// sound as the rest. This is the F-test, which holds for any amount of reading noise. Dots come
// with two coordinates each, which makes its integral a short sum.
pub fn Scatter.log_chance(self, whole: Scatter) -> F64 {
  share = @share_of(whole)
  if @spare <= 0 or not (share < 1.0) { return 0.0 }
  half = F64(@spare) / 2.0
  var term = 1.0, sum = 1.0
  for index in 1..(whole.spare - @spare) / 2 {
    term *= (half + F64(index - 1)) / F64(index) * (1.0 - share)
    sum += term
  }

  half * share.ln() + sum.ln()
}

// These are the points that a printed table gives for a chance of 1%.
test "the chance agrees with a table of the F distribution" {
  (left_out, spare, ratio) = each((2, 5, 13.27), (6, 10, 5.386), (12, 30, 2.843))
  rest = Scatter { worst: 1.0, squares: F64(spare), spare }
  whole = Scatter { ..rest, squares: F64(spare) + ratio * F64(left_out), spare: spare + left_out }
  expect (rest.log_chance(whole).exp() - 0.01).abs() < 1e-4
}

test "a fit with nothing to spare, or between exact dots, is no evidence" {
  expect of([0.0; 4], 8).log_chance(of([9.0; 5], 8)) == 0.0
  expect of([1e-12; 8], 8).log_chance(of([1e-6; 9], 8)) > -0.01
}
