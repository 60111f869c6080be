// Times each operation on 7-adic values, at each number of digits that's given as an argument.
import padic { Padic, Polynomial, Prime }
import extra/timing

fn time_operations(digits: Size) {
  seven = Prime(7)
  x = Padic.from_int(seven, 2, digits).sqrt()
  y = Padic.from_int(seven, 11, digits).sqrt()
  pairs = timing.inputs([(x, y)])
  squares = timing.inputs([y.mul(y).add(x.mul(Padic.from_int(seven, 7, digits)))])
  fractions = timing.inputs([Padic.from_fraction(seven, 355, 113, digits)])
  starts = timing.inputs([Padic.from_int(seven, 5, 1)])
  cubic = Polynomial.of_ints([-1, -1, 0, 1])
  degree_50 = Polynomial.of_ints(List.filled_by(51, power => power % 19 - 9))

  report = timing.run(timing.Options { time_per_case: 200ms, rounds: 5 }, (edit bench) => {
    bench.time("add", pairs, ((a, b)) => a.add(b))
    bench.time("mul", pairs, ((a, b)) => a.mul(b))
    bench.time("div", pairs, ((a, b)) => a.div(b))
    bench.time("sqrt", squares, a => a.sqrt())
    bench.time("lift a cubic's root", starts, start => cubic.lift_root(start, digits))
    bench.time("list a cubic's roots", starts, start => cubic.roots(start.prime, digits))
    bench.time("value at degree 50", pairs, ((a, _)) => degree_50.value_at(a))
    bench.time("text", pairs, ((a, _)) => "{a}")
    bench.time("to_fraction", fractions, a => a.to_fraction())
  })

  Console.print("{digits.with_commas()} digits\n{report.text()}")
}

fn main() -> u8 {
  for argument in Env.args() {
    if argument.to_int() is some(digits) and 1 <= digits <= 1 << 56 {
      time_operations(digits)
    } else {
      Log.line("each argument has to be a number of digits")
      return 2
    }
  }

  0
}
