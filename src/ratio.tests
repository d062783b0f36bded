import json

expect "{Ratio(36, 12)}" == "3"
expect "{Ratio(100).scaled(12, 36)}" == "100/3"
expect Ratio(1, 3).compare(Ratio(333_333, 1_000_000)) == 1

test "whole numbers, decimals and fractions are read exactly" {
  expect Ratio.read("100") == Ratio(100)
  expect Ratio.read("12.50") == Ratio(25, 2)
  expect Ratio.read("200/6") == Ratio(100, 3)
  expect json.decode<Ratio>("0.1") == Ratio(1, 10)
  expect json.encode(Ratio(100)) == `"100"`
}

test "anything else is refused" {
  text =
    each("", "0", "0.0", "-1", "+1", "1/0", "1/", "/2", "1/2/3", "1.", ".5", "1.5/2", "1e3", " 1")
  expect Ratio.read(text) is none
}

expect Ratio.read("9".repeat(30)) is not none and Ratio.read("9".repeat(31)) is none

test "the longest decimals can be read again once they're written as fractions" {
  ratio =
    Ratio.read(each("0.{"0".repeat(28)}1", "9.{"9".repeat(29)}")) else panic("it has 30 digits")
  expect Ratio.read("{ratio}") == ratio
}

test "scaling can be undone" (top: Positive, bottom: Positive, times: Positive, over: Positive) {
  expect Ratio(top, bottom).scaled(times, over).scaled(over, times) == Ratio(top, bottom)
}

test "a long product loses nothing, even when it's saved" {
  var ratio = Ratio(7)
  for _ in 0..50 { ratio = ratio.scaled(1, 10) }
  expect "{ratio}" == "7/1{"0".repeat(50)}"
  expect Ratio.read_saved("{ratio}") == ratio
}

fn tolerance(text: Str) -> Tolerance { Tolerance.read(text) else panic("it's a tolerance") }

test "a tolerance is written like an rpm, from 0 to 100" {
  expect "{tolerance(each("0", "0.00", "0/7"))}" == "0"
  expect "{tolerance("0.1")}" == "1/10" and "{tolerance("300/3")}" == "100"
  expect Tolerance.read(each("", "-1", "0/0", "1/0", "100.000000000000000000001", "1e1", "5%"))
    is none
}

test "a tolerance reaches just to its boundary, on both sides of the target" {
  (target, tiny) = (Ratio(200), 1_000_000_000_000)
  for boundary in [199, 201] { expect tolerance("0.5").admits(Ratio(boundary), target) }
  for beyond in [199 * tiny - 1, 201 * tiny + 1] {
    expect not tolerance("0.5").admits(Ratio(beyond, tiny), target)
  }

  expect tolerance("0").admits(target, target)
  expect not tolerance("0").admits(Ratio(200 * tiny + 1, tiny), target)
}
