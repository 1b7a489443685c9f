expect dollars(1_234) == "$1,234" and signed(1_234) == "+$1,234"
expect signed(-50) == "−$50" and signed(0) == "$0"

test "dollars are read as people type them" {
  expect read_dollars(each("5000", "5,000", "+$5,000", " $ 5000 ")) == 5_000
  expect read_dollars(each("-5000", "-$5,000", "$-5,000", "−5,000", "($5,000)")) == -5_000
}

test "nothing is guessed from a slip" {
  expect read_dollars(
    each("", "-", "5,00", "50,00", "5.5", "5k", "--5", "(5", "(-5)", "99999999999999999999")
  ) is none
  expect read_dollars(each("1$,000", "500$", "5 00", "9000 500")) is none
}

test "what's written is read back" (amount: i32) {
  expect read_dollars(signed(amount)) == Int(amount)
}
