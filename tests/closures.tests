import endless { CycleTooLong, Sequence }

data NotANumber { text: Text }

fn number(text: Str) -> Int { text.to_int() else fail NotANumber { text } }

test "a closure's own failure reaches the caller" {
  texts = Sequence<Text>.new(["1"], ["2", "x"])
  ones = Sequence.constant(1)
  expect texts.map(text => number(text)) fails NotANumber { text: "x" }
  expect texts.matches(text => number(text) > 1) fails NotANumber { text: "x" }
  expect texts.zip_with(ones, 2, (text, one) => number(text) + one) fails NotANumber { text: "x" }
  expect texts.zip_with(ones, 1, (text, one) => number(text) + one) fails CycleTooLong { .. }
}
