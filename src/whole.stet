// Exact integer arithmetic at three widths. Code that's written once for `Whole` can run on machine
// words, and run again on a wider type if it fails with `Overflow`. A big.Integer never does.
import big { Integer }

// A result doesn't fit in the type that it was computed in.
pub data Overflow {}

pub trait Whole: Owned + Copy + Key {
  spec worth(self) -> Int

  exactly(number: Int) -> Self uses nothing
    claim result.worth() == number

  narrowed(number: Integer) -> Self fails Overflow uses nothing
    claim if succeeds { result.worth() == number.value() }

  // Returns none if the number doesn't fit in an Int.
  as_int(self) -> Int? uses nothing
    claim if result is some(number) { number == @worth() }

  signum(self) -> Int uses nothing
    claim result == sign_of(@worth())

  is_below(self, other: Self) -> Bool uses nothing
    claim result == (@worth() < other.worth())

  plus(self, other: Self) -> Self fails Overflow uses nothing
    claim if succeeds { result.worth() == @worth() + other.worth() }

  minus(self, other: Self) -> Self fails Overflow uses nothing
    claim if succeeds { result.worth() == @worth() - other.worth() }

  times(self, other: Self) -> Self fails Overflow uses nothing
    claim if succeeds { result.worth() == @worth() * other.worth() }

  // Divides, and rounds down.
  over(self, divisor: Self) -> Self uses nothing
    require divisor.signum() > 0
    claim 0 <= @worth() - result.worth() * divisor.worth() < divisor.worth()
}

pub spec fn sign_of(number: Int) -> Int {
  if number < 0 { -1 } else if number == 0 { 0 } else { 1 }
}

pub spec fn worths<N: Whole>(numbers: [N]) -> [Int] {
  opaque

  claim result.size == numbers.size, every i in 0..numbers.size { result[i] == numbers[i].worth() }

  numbers.map(number => number.worth())
}

pub Int is Whole {
  spec fn worth(self) -> Int { self }
  fn exactly(number: Int) -> Int { number }
  fn narrowed(number: Integer) -> Int { number.to_int() else fail Overflow {} }
  fn as_int(self) -> Int? { self }
  fn signum(self) -> Int { @sign() }
  fn is_below(self, other: Int) -> Bool { self < other }
  fn plus(self, other: Int) -> Int { @checked_add(other) else fail Overflow {} }
  fn minus(self, other: Int) -> Int { @checked_sub(other) else fail Overflow {} }
  fn times(self, other: Int) -> Int { @checked_mul(other) else fail Overflow {} }

  // The search mostly divides by 1, and a division is slow.
  fn over(self, divisor: Int) -> Int {
    if divisor < 2 { self } else { @floor_div(divisor) }
  }
}

pub i128 is Whole {
  spec fn worth(self) -> Int { self }
  fn exactly(number: Int) -> i128 { number }
  fn narrowed(number: Integer) -> i128 { number.to_i128() else fail Overflow {} }
  fn as_int(self) -> Int? { Int.of(self) }
  fn signum(self) -> Int { Int(@sign()) }
  fn is_below(self, other: i128) -> Bool { self < other }
  fn plus(self, other: i128) -> i128 { @checked_add(other) else fail Overflow {} }
  fn minus(self, other: i128) -> i128 { @checked_sub(other) else fail Overflow {} }
  fn times(self, other: i128) -> i128 { @checked_mul(other) else fail Overflow {} }
  fn over(self, divisor: i128) -> i128 { @floor_div(divisor) }
}

pub Integer is Whole {
  spec fn worth(self) -> Int { @value() }
  fn exactly(number: Int) -> Integer { Integer.from_int(number) }
  fn narrowed(number: Integer) -> Integer { number }
  fn as_int(self) -> Int? { @to_int() }
  fn signum(self) -> Int { @sign() }
  fn is_below(self, other: Integer) -> Bool { @compare(other) < 0 }
  fn plus(self, other: Integer) -> Integer { @add(other) }
  fn minus(self, other: Integer) -> Integer { @sub(other) }
  fn times(self, other: Integer) -> Integer { @mul(other) }

  fn over(self, divisor: Integer) -> Integer {
    (@div_rem_floor(divisor) else panic("the divisor is positive")).quotient
  }
}
