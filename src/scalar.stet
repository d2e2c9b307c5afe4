// The arithmetic that the sparse solver needs, for floats and for exact residues.
import random

pub trait Scalar: Plain {
  zero() -> Self
  plus(self, other: Self) -> Self
  minus(self, other: Self) -> Self
  times(self, other: Self) -> Self
  inverse(self) -> Self
}

pub F64 is Scalar {
  fn zero() -> F64 { 0.0 }
  fn plus(self, other: F64) -> F64 { self + other }
  fn minus(self, other: F64) -> F64 { self - other }
  fn times(self, other: F64) -> F64 { self * other }
  fn inverse(self) -> F64 { 1.0 / self }
}

const prime = (1 << 61) - 1

// A whole number modulo a large prime. Its arithmetic never rounds, so a zero is really a zero.
pub data Residue { value: Int } where 0 <= value < prime

pub fn Residue.drawn(edit rng: random.Rng) -> Residue { Residue { value: rng.below(prime) } }

fn reduced(value: Int) -> Residue {
  require 0 <= value < 2 * prime

  Residue { value: if value >= prime { value - prime } else { value } }
}

pub Residue is Scalar {
  fn zero() -> Residue { Residue { value: 0 } }
  fn plus(self, other: Residue) -> Residue { reduced(@value + other.value) }
  fn minus(self, other: Residue) -> Residue { reduced(@value + prime - other.value) }

  // 2^61 is 1 modulo the prime, so the product's high bits can be added to its low ones.
  fn times(self, other: Residue) -> Residue {
    product = i128(@value) * i128(other.value)
    reduced(Int(product >> 61) + Int(product & prime))
  }

  // By Fermat's little theorem, this is the power prime - 2.
  fn inverse(self) -> Residue {
    var power = Residue { value: 1 }
    for bit in reverse 0..61 {
      power = power.times(power)
      if (((prime - 2) >> bit) & 1) == 1 { power = power.times(self) }
    }

    power
  }
}

test "residues follow plain modular arithmetic" (a: Residue, b: Residue) {
  expect a.plus(b).value == (a.value + b.value) % prime
  expect a.minus(b).plus(b) == a
  expect a.times(b).value == Int(i128(a.value) * i128(b.value) % prime)
  expect a.value == 0 or a.times(a.inverse()).value == 1
}
