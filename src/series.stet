// The functions that no equation of integers pins down, worked out by power series in integers.
//
// Each takes t, from 0 up to 1. All numbers here are in fixed point, and the errors in the comments
// are in units of its last place.

pub const fraction_bits = 61
const one = 1 << fraction_bits

// No result is this far from the true value. The worst bound below is sin's.
pub const max_error = 20

// These are rounded to the nearest.
const ln_2 = 1_598_288_580_650_331_957
const quarter_pi = 1_811_004_864_519_280_711
const two_over_ln_2 = 6_653_256_548_922_161_246

// Each series stops where the rest of it adds up to less than a tenth of the last place.
const exp_terms: List<Int> = terms(19, (previous, k) => previous / k)
const sin_terms: List<Int> = terms(12, (previous, k) => 2 * previous / (k * (2 * k + 1)))
const atanh_terms: List<Int> = terms(19, (_, k) => one / (2 * k + 1))

// 2^t is e^(t ln 2). The argument is off by 1.5, which becomes 3, and the polynomial adds 8.
pub fn exp2(t: Int) -> Int { polynomial(exp_terms, times(t, ln_2)) }

// sin(2h) is 2h times the sum of (-h^2)^k 4^k / (2k + 1)!. With h = t pi / 4, the argument stays
// under 1, so errors don't grow. The sum is off by 9, and the result by 2 (9 pi / 4 + 1.5 + 1).
pub fn sin(t: Int) -> Int {
  h = times(t, quarter_pi)
  2 * times(h, polynomial(sin_terms, -times(h, h)))
}

// ln(1 + t) is 2 atanh(z), where z = t / (2 + t). That atanh is off by 4, and the result by 13.
pub fn log2(t: Int) -> Int {
  z = Int(i128(t) * one / (2 * one + t))
  times(two_over_ln_2, times(z, polynomial(atanh_terms, times(z, z))))
}

fn terms(count: Size, next: fn(Int, Int) -> Int) -> List<Int> {
  var list: List<Int> = [one]
  for k in 1..count { list.push(next(list[k - 1], k)) }
  list
}

// Each step adds an error of under 1 to its coefficient's, and scales the earlier ones by x.
fn polynomial(coefficients: [Int], x: Int) -> Int {
  var sum = 0
  for coefficient in reverse coefficients { sum = coefficient + times(sum, x) }
  sum
}

fn times(a: Int, b: Int) -> Int { Int((i128(a) * b) >> fraction_bits) }
