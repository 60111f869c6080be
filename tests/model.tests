// Exact fractions, which the tests use to judge the package's answers. They read a value only
// through its digits, and share no arithmetic with it.
import big { Integer }
import padic { Padic }
import ../core/plain { power, quotient, remainder }

pub data Exact { top: Integer, bottom: Integer }

pub fn exact(top: Int, bottom: Int = 1) -> Exact {
  Exact { top: Integer.from_int(top), bottom: Integer.from_int(bottom) }
}

pub fn whole(n: Integer) -> Exact { Exact { top: n, bottom: Integer.from_int(1) } }

// Returns prime^position.
pub fn place(prime: Int, position: Int) -> Exact {
  Exact { top: power(prime, max(position, 0)), bottom: power(prime, max(-position, 0)) }
}

pub fn Exact.add(self, other: Exact) -> Exact {
  Exact {
    top: @top.mul(other.bottom).add(other.top.mul(@bottom)),
    bottom: @bottom.mul(other.bottom),
  }
}

pub fn Exact.sub(self, other: Exact) -> Exact { @add(other.mul(exact(-1))) }

pub fn Exact.mul(self, other: Exact) -> Exact {
  Exact { top: @top.mul(other.top), bottom: @bottom.mul(other.bottom) }
}

pub fn Exact.div(self, other: Exact) -> Exact {
  @mul(Exact { top: other.bottom, bottom: other.top })
}

pub fn Exact.pow(self, n: Int) -> Exact {
  raised = Exact { top: @top.pow(n.abs()), bottom: @bottom.pow(n.abs()) }
  if n >= 0 { raised } else { exact(1).div(raised) }
}

// Zero is divisible by every power of the prime, so it gets the largest Int.
pub fn Exact.valuation(self, prime: Int) -> Int {
  if @top.is_zero() { Int.max_value() } else { factors(@top, prime) - factors(@bottom, prime) }
}

fn factors(n: Integer, prime: Int) -> Int {
  var rest = copy n, count = 0
  for step in [32, 1] {
    divisor = power(prime, step)
    while remainder(rest, divisor).is_zero() {
      rest = quotient(rest, divisor)
      count += step
    }
  }

  count
}

// Returns the number that has a value's known digits, and zeros above them.
pub fn known_part(x: Padic) -> Exact {
  var sum = Integer.from_int(0)
  for position in reverse x.valuation..x.precision {
    sum = sum.mul_int(x.prime.value()).add_int(x.digit(position) else panic("it's known"))
  }

  whole(sum).mul(place(x.prime.value(), x.valuation))
}

// Returns a number that the value could stand for, whose unknown digits are those of `rest`.
pub fn completion(x: Padic, rest: Int) -> Exact {
  known_part(x).add(exact(rest).mul(place(x.prime.value(), x.precision)))
}

pub fn ends_in(number: Exact, x: Padic) -> Bool {
  number.sub(known_part(x)).valuation(x.prime.value()) >= x.precision
}

// `answers` are what an operation gives for several numbers that its inputs could stand for. They
// all have to end in the result's digits, and two of them have to differ in the very next one.
pub fn expect_exactly_known(result: Padic, answers: [Exact]) {
  prime = result.prime.value()
  expect ends_in(answers[0], result)
  expect answers.map(answer => answer.sub(answers[0]).valuation(prime)).min() == result.precision
}

// Tries an operation on the numbers that have 0, 1 and something else as their unknown part.
pub fn answers(x: Padic, y: Padic, operation: fn(Exact, Exact) -> Exact) -> List<Exact> {
  rests = [(0, 0), (0, 1), (1, 0), (1, 1), (-987_654_321, 123_456_789)]
  rests.map(((a, b)) => operation(completion(x, a), completion(y, b)))
}
