// Exact fractions, which the tests use to judge the package's answers. They read a value only
// through its digits, and share no arithmetic with it.
import big { Integer }
import padic { Padic, Prime }
import random
import ../core/plain { power, quotient, remainder }

pub data Exact { top: Integer, bottom: Integer }

pub fn exact(top: Int, bottom: Int = 1) -> Exact {
  Exact { top: Integer.from_int(top), bottom: Integer.from_int(bottom) }
}

// Returns prime^position.
pub fn place(prime: Int, position: Int) -> Exact {
  Exact { top: power(prime, max(position, 0)), bottom: power(prime, max(-position, 0)) }
}

pub fn Exact.add(self, other: Exact) -> Exact {
  Exact {
    top: @top.mul(other.bottom).add(other.top.mul(@bottom)),
    bottom: @bottom.mul(other.bottom),
  }
}

pub fn Exact.sub(self, other: Exact) -> Exact { @add(other.mul(exact(-1))) }

pub fn Exact.mul(self, other: Exact) -> Exact {
  Exact { top: @top.mul(other.top), bottom: @bottom.mul(other.bottom) }
}

pub fn Exact.div(self, other: Exact) -> Exact {
  @mul(Exact { top: other.bottom, bottom: other.top })
}

pub fn Exact.pow(self, n: Int) -> Exact {
  raised = Exact { top: @top.pow(n.abs()), bottom: @bottom.pow(n.abs()) }
  if n >= 0 { raised } else { exact(1).div(raised) }
}

// Zero is divisible by every power of the prime, so it gets the largest Int.
pub fn Exact.valuation(self, prime: Int) -> Int {
  if @top.is_zero() { Int.max_value() } else { factors(@top, prime) - factors(@bottom, prime) }
}

fn factors(n: Integer, prime: Int) -> Int {
  var rest = copy n, count = 0
  for step in [32, 1] {
    divisor = power(prime, step)
    while remainder(rest, divisor).is_zero() {
      rest = quotient(rest, divisor)
      count += step
    }
  }

  count
}

// Returns the number that has a value's known digits, and zeros above them.
pub fn known_part(x: Padic) -> Exact {
  var sum = Integer.from_int(0)
  for position in reverse x.valuation..x.precision {
    sum = sum.mul_int(x.prime.value()).add_int(x.digit(position) else panic("it's known"))
  }

  Exact { top: sum, bottom: Integer.from_int(1) }.mul(place(x.prime.value(), x.valuation))
}

// Returns a number that the value could stand for, whose unknown digits are those of `rest`.
pub fn completion(x: Padic, rest: Int) -> Exact {
  known_part(x).add(exact(rest).mul(place(x.prime.value(), x.precision)))
}

pub fn ends_in(number: Exact, x: Padic) -> Bool {
  number.sub(known_part(x)).valuation(x.prime.value()) >= x.precision
}

// `answers` are what an operation gives for several numbers that its inputs could stand for. They
// all have to end in the result's digits, and two of them have to differ in the very next one.
pub fn expect_exactly_known(result: Padic, answers: [Exact]) {
  prime = result.prime.value()
  expect ends_in(answers[0], result)
  expect answers.map(answer => answer.sub(answers[0]).valuation(prime)).min() == result.precision
}

// Tries an operation on the numbers that have 0, 1 and something else as their unknown part.
pub fn answers(x: Padic, y: Padic, operation: fn(Exact, Exact) -> Exact) -> List<Exact> {
  rests = [(0, 0), (0, 1), (1, 0), (1, 1), (-987_654_321, 123_456_789)]
  rests.map(((a, b)) => operation(completion(x, a), completion(y, b)))
}

// Returns a value of up to about three words, which is sometimes all zeros.
pub fn random_value(edit rng: random.Rng, prime: Prime) -> Padic {
  p = prime.value()
  span = if rng.chance(0.3) { 4 } else { 200 / u64(p).bit_width() + 2 }
  var n = Integer.from_int(0)
  for _ in 0..span {
    n = n.mul_int(p).add_int(match rng.below(4) {
      0 => 0
      1 => p - 1
      else => rng.below(p)
    })
  }

  zeros = if rng.chance(0.5) { 0 } else { rng.below(span) }
  after_point = if rng.chance(0.5) { 0 } else { rng.below(span) }
  precision = zeros - after_point + rng.below(span) - 1
  Padic.from_big_fraction(prime, n.mul(power(p, zeros)), power(p, after_point), precision)
}
