// The arithmetic that the sparse solver needs, for floats, wide floats and exact residues.
import random

pub trait Scalar: Plain {
  zero() -> Self
  plus(self, other: Self) -> Self
  minus(self, other: Self) -> Self
  times(self, other: Self) -> Self
  inverse(self) -> Self
}

pub F64 is Scalar {
  fn zero() -> F64 { 0.0 }
  fn plus(self, other: F64) -> F64 { self + other }
  fn minus(self, other: F64) -> F64 { self - other }
  fn times(self, other: F64) -> F64 { self * other }
  fn inverse(self) -> F64 { 1.0 / self }
}

// The sum of two floats, which together have about 32 digits (Dekker, 1971).
pub data Wide { high: F64, low: F64 = 0.0 }

// `small` mustn't be much larger than `large`.
fn wide_sum(large: F64, small: F64) -> Wide {
  high = large + small
  Wide { high, low: small - (high - large) }
}

pub Wide is Scalar {
  fn zero() -> Wide { Wide { high: 0.0 } }

  fn plus(self, other: Wide) -> Wide {
    sum = @high + other.high
    added = sum - @high
    lost = (@high - (sum - added)) + (other.high - added)
    wide_sum(sum, lost + (@low + other.low))
  }

  fn minus(self, other: Wide) -> Wide { @plus(Wide { high: -other.high, low: -other.low }) }

  fn times(self, other: Wide) -> Wide {
    product = @high * other.high
    lost = @high.mul_add(other.high, -product)
    wide_sum(product, lost + (@high * other.low + @low * other.high))
  }

  // One step of Newton's method doubles the digits of a float's inverse.
  fn inverse(self) -> Wide {
    rough = 1.0 / @high
    wide_sum(rough, rough * Wide { high: 1.0 }.minus(@times(Wide { high: rough })).high)
  }
}

const prime = (1 << 61) - 1

// A whole number modulo a large prime. Its arithmetic never rounds, so a zero is really a zero.
pub data Residue { value: Int } where 0 <= value < prime

pub fn Residue.drawn(edit rng: random.Rng) -> Residue { Residue { value: rng.below(prime) } }

fn reduced(value: Int) -> Residue {
  require 0 <= value < 2 * prime

  Residue { value: if value >= prime { value - prime } else { value } }
}

pub Residue is Scalar {
  fn zero() -> Residue { Residue { value: 0 } }
  fn plus(self, other: Residue) -> Residue { reduced(@value + other.value) }
  fn minus(self, other: Residue) -> Residue { reduced(@value + prime - other.value) }

  // 2^61 is 1 modulo the prime, so the product's high bits can be added to its low ones.
  fn times(self, other: Residue) -> Residue {
    product = i128(@value) * i128(other.value)
    reduced(Int(product >> 61) + Int(product & prime))
  }

  // By Fermat's little theorem, this is the power prime - 2.
  fn inverse(self) -> Residue {
    var power = Residue { value: 1 }
    for bit in reverse 0..61 {
      power = power.times(power)
      if (((prime - 2) >> bit) & 1) == 1 { power = power.times(self) }
    }

    power
  }
}

test "residues follow plain modular arithmetic" (a: Residue, b: Residue) {
  expect a.plus(b).value == (a.value + b.value) % prime
  expect a.minus(b).plus(b) == a
  expect a.times(b).value == Int(i128(a.value) * i128(b.value) % prime)
  expect a.value == 0 or a.times(a.inverse()).value == 1
}

test "wide floats keep the digits that a float loses" (a: i32, b: i32) {
  (large, small) = (Wide { high: F64(a) * 1e6 + 0.5 }, Wide { high: F64(b) * 1e-15 })
  expect large.plus(small).minus(large) == small

  product = Wide { high: F64(a) }.times(Wide { high: F64(b) })
  expect Int(product.high) + Int(product.low) == Int(a) * Int(b)

  sum = large.plus(small)
  expect sum.times(sum.inverse()).minus(Wide { high: 1.0 }).high.abs() < 1e-30
}
