// What a failure says when it's printed.
import padic { Padic, Prime, Problem }

test "a base that isn't a prime is named in the message" {
  message = ("{Prime(91).value()}") catch problem { "{problem}" }
  expect message == "91 isn't a prime"
}

test "a malformed text's message shows how to write a value" {
  message = ("{Padic.parse(Prime(5), "12")}") catch problem { "{problem}" }
  expect message == "expected digits in the prime's base, written like ...1011.01"
}

expect "{Problem.root_unclear}" == "the known digits don't single out one simple root"

expect "{Problem.out_of_range}"
  == "the result needs over 2^48 digits, or is over 2^60 places from the point"
