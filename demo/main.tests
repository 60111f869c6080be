import system { FakeLog, FakeStdout }

test "the demo prints its tour" {
  var stdout = FakeStdout.new()
  code = with Console = edit stdout, Log = FakeLog.new() { main() }
  expect code == 0
  expect stdout.out.utf8_lossy().lines() == [
    "1/3 = ...444444444445",
    "1/3 + 2/7 = ...444444444445.2, which matches 13/21",
    "a difference of close values = ...001000000000",
    "1/3 divided by that = ...445 * 7^-9",
    "1/3 divided by (1/3 - 1/3): the divisor's known digits are all zero",
    "sqrt(2) = ...266421216213, which matches no small fraction",
    "sqrt(3): no number that ends in these digits is a square",
    "sqrt(0): too few digits are known to tell whether this is a square",
    "x^3 = 1 at ...000000000000000000000000000001",
    "x^3 = 1 at ...431432053116412125443426203642",
    "x^3 = 1 at ...235234613550254541223240463024",
    "      x = ...203642",
    "x^3 - 1 = ...000000",
    "      x = ...203542",
    "x^3 - 1 = ...346200",
    "Zeros don't prove a guess's digits, so lift it to find out. In base 2:",
    "x^2 - 17 = ...00000000 at ...01101001",
    "lifting that: no root of the polynomial ends in these digits",
    "x^2 - 17 = ...00000000 at ...11101001",
    "lifting that: ...11101001",
    "(x - 1)^2 (x^2 - 2) (7x - 1) = 0 at ...000000000001, multiplicity 2",
    "(x - 1)^2 (x^2 - 2) (7x - 1) = 0 at ...266421216213, multiplicity 1",
    "(x - 1)^2 (x^2 - 2) (7x - 1) = 0 at ...400245450454, multiplicity 1",
    "(x - 1)^2 (x^2 - 2) (7x - 1) = 0 at ...000000000000.1, multiplicity 1",
  ]
}
