// Writes values as strings of digits, and reads them back.
part of padic

const digit_symbols = "0123456789abcdefghijklmnopqrstuvwxyz"

// A value that ends in more zeros than this is written with a power in their place.
const max_written_zeros = 100

// Writes every known digit, as in "...3132.4". If the point isn't near those digits, they're
// followed by a power, as in "...12 * 5^-7". In a base above 36, each digit is written in decimal,
// with colons between them.
pub Padic is Shown {
  fn text(self) -> Text {
    var out = "..."
    if @precision > 0 and @valuation <= max_written_zeros {
      digits = @digits_from(min(@valuation, 0))
      after_point = digits.size - @precision
      write_digits(edit out, @prime, digits[after_point..])
      if after_point > 0 { out.push('.') }
      write_digits(edit out, @prime, digits[..after_point])
    } else {
      write_digits(edit out, @prime, @digits_from(@valuation))
      out.add(" * {@prime.value()}^{@valuation}")
    }

    out
  }
}

fn Padic.digits_from(self, lowest: Position) -> List<u64> {
  @prime.radix.unpack(@digits_between(lowest, @precision), @precision - lowest)
}

fn Prime.has_symbols(self) -> Bool { @value() <= digit_symbols.size }

fn write_digits(edit out: Text, prime: Prime, digits: [u64]) {
  for at, digit in reverse digits {
    if prime.has_symbols() {
      out.push(digit_symbols[Int(digit)])
    } else {
      out.add_int(Int(digit))
      if at > 0 { out.push(':') }
    }
  }
}

// Reads what `text` writes. The dots at the start are required, since "12" without them would
// suggest that the digits to its left are zeros, when they'd be taken as unknown.
pub fn Padic.parse(prime: Prime, text: Str) -> Padic fails Problem {
  body = text.strip_prefix("...") else text.strip_prefix("…") else fail :malformed
  (number, power) = body.cut('*')
  (whole, fractional) = number.trim_end().cut('.')
  var digits = read_digits(prime, fractional else "")
  after_point = digits.size
  digits.append(read_digits(prime, whole))

  exponent = if power is some(written) { read_exponent(prime, written) } else { 0 }
  lowest = Position.of(exponent - after_point) else fail :out_of_range
  precision = Position.of(lowest + digits.size) else fail :out_of_range
  from_words(prime, prime.radix.pack(digits), lowest, precision)
}

// Returns the digits with the lowest first.
fn read_digits(prime: Prime, text: Str) -> List<u64> fails Problem {
  claim if succeeds { values.all_below(result, prime.radix.prime) }

  var digits = List<u64>()
  if prime.has_symbols() {
    for symbol in text.bytes { digits.push(u64(symbol.to_digit(36) else fail :malformed)) }
  } else if not text.is_empty() {
    for decimal in text.split(':') { digits.push(decimal.to_u64() else fail :malformed) }
  }

  if digits.any(digit => digit >= prime.radix.prime) { fail :malformed }
  digits.reverse()
  digits
}

fn read_exponent(prime: Prime, power: Str) -> Position fails Problem {
  written = power.trim().strip_prefix("{prime.value()}^") else fail :malformed
  exponent = written.parse_int() catch reason {
    fail if reason is :too_large { Problem.out_of_range } else { Problem.malformed }
  }

  Position.of(exponent) else fail :out_of_range
}
