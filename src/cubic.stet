// Finds the integer roots of a polynomial of degree three or less, with no floating point.
import ./cancel { raised }
import ./problem { Power }
import ./span { Multiple }
import ./whole { Whole }

part proofs/cubic

// Each field is the coefficient of that power of the unknown. Any of them may be zero.
pub data Cubic<N: Whole> { constant: N, linear: N, square: N, cube: N }

// In a range shorter than this, trying each number is quicker than bisecting.
const short_range = 32

pub fn zero<N: Whole>() -> Cubic<N> {
  Cubic { constant: N.exactly(0), linear: N.exactly(0), square: N.exactly(0), cube: N.exactly(0) }
}

pub spec fn Cubic.value_at(self, x: Int) -> Int {
  @constant.worth() + @linear.worth() * x + @square.worth() * x * x + @cube.worth() * x * x * x
}

pub spec fn Cubic.has_no_root(self, start: Int, end: Int) -> Bool {
  every x in start..end { @value_at(x) != 0 }
}

pub fn Cubic.is_zero(self) -> Bool {
  @constant.signum() == 0
    and @linear.signum() == 0
    and @square.signum() == 0
    and @cube.signum() == 0
}

spec fn term_at<N: Whole>(weight: N, base: N, step: N, power: Power, x: Int) -> Int {
  weight.worth() * raised(base.worth() + step.worth() * x, power)
}

// Adds weight * (base + step * x)^2.
pub fn Cubic.add_square(edit self, weight: N, base: N, step: N) {
  claim if succeeds {
    every x: Multiple {
      @value_at(x.value)
        == (old self).value_at(x.value) + term_at(weight, base, step, :squares, x.value)
    }
  }

  @constant = @constant.plus(weight.times(base).times(base))
  if step.signum() == 0 { return }

  moving = weight.times(step)
  @linear = @linear.plus(moving.times(base).times(N.exactly(2)))
  @square = @square.plus(moving.times(step))
}

// Adds weight * (base + step * x)^3.
pub fn Cubic.add_cube(edit self, weight: N, base: N, step: N) {
  claim if succeeds {
    every x: Multiple {
      @value_at(x.value)
        == (old self).value_at(x.value) + term_at(weight, base, step, :cubes, x.value)
    }
  }

  @constant = @constant.plus(weight.times(base).times(base).times(base))
  if step.signum() == 0 { return }

  moving = weight.times(step)
  mixed = moving.times(base).times(N.exactly(3))
  @linear = @linear.plus(mixed.times(base))
  @square = @square.plus(mixed.times(step))
  @cube = @cube.plus(moving.times(step).times(step))
}

// Returns the least integer root from `low` to `high`, if there is one.
pub fn Cubic.first_root(self, low: N, high: N) -> N? {
  claim if succeeds {
    match result {
      some(root) => low.worth() <= root.worth() <= high.worth()
        and @value_at(root.worth()) == 0
        and @has_no_root(low.worth(), root.worth())
      none => @has_no_root(low.worth(), high.worth() + 1)
    }
  }

  var x = copy low
  while not high.is_below(x) {
    if @is_root(x) { return x }
    is_short = high.minus(x).is_below(N.exactly(short_range))
    x = if is_short { x.plus(N.exactly(1)) } else { @next_candidate(x, high) }
  }

  none
}

pub fn Cubic.is_root(self, x: N) -> Bool {
  claim if succeeds { result == (@value_at(x.worth()) == 0) }

  @cube.times(x).plus(@square).times(x).plus(@linear).times(x).plus(@constant).signum() == 0
}

// Returns the first number above `low` that could be a root, or `high + 1` if none up to `high`
// can. By the Budan-Fourier theorem, the count of sign changes never rises, and it drops at every
// root.
fn Cubic.next_candidate(self, low: N, high: N) -> N {
  proved require low.worth() < high.worth(), @value_at(low.worth()) != 0
  claim if succeeds {
    low.worth() < result.worth() and @has_no_root(low.worth(), result.worth())
  }

  changes = @sign_changes(low)
  proof budan_fourier(self, low.worth(), high.worth())
  if @sign_changes(high) == changes { return high.plus(N.exactly(1)) }

  var same = copy low, dropped = copy high
  while N.exactly(1).is_below(dropped.minus(same)) {
    invariant low.worth() <= same.worth() < dropped.worth() and @changes_at(same.worth()) == changes

    middle = same.plus(dropped).over(N.exactly(2))
    if @sign_changes(middle) == changes { same = middle } else { dropped = middle }
  }

  proof budan_fourier(self, low.worth(), same.worth())
  dropped
}

// Counts the changes of sign along the polynomial and its three derivatives at x.
fn Cubic.sign_changes(self, x: N) -> Int {
  claim if succeeds { result == @changes_at(x.worth()) }

  // Horner's rule, repeated, gives the Taylor coefficients at x, which have the same signs.
  lead = @cube.times(x)
  first = lead.plus(@square)
  second = first.times(x).plus(@linear)
  value = second.times(x).plus(@constant)
  slope = lead.plus(first).times(x).plus(second)
  bend = lead.plus(lead).plus(first)
  count_changes(value.signum(), slope.signum(), bend.signum(), @cube.signum())
}

type Sign = Int where -1 <= it <= 1

// Zeros are passed over.
fn count_changes(a: Sign, b: Sign, c: Sign, d: Sign) -> Int {
  claim result == changes_along(a, b, c, d)

  up_to_b = if b == 0 { a } else { b }
  up_to_c = if c == 0 { up_to_b } else { c }
  Int(a * b < 0) + Int(up_to_b * c < 0) + Int(up_to_c * d < 0)
}
