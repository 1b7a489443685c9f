expect dollars(1_234) == "$1,234" and signed(1_234) == "+$1,234"
expect signed(-50) == "−$50" and signed(0) == "$0"

test "a percentage has one decimal, with halves away from zero" {
  expect percent_of(45_000, 400_000) == "11.3%" and percent_of(-45_000, 400_000) == "−11.3%"
  expect percent_of(44_999, 400_000) == "11.2%" and percent_of(-44_999, 400_000) == "−11.2%"
  expect percent_of(200, 400_000, plus: "+") == "+0.1%" and percent_of(-200, 400_000) == "−0.1%"
  expect percent_of(each(-199, 0, 199), 400_000, plus: "+") == "0.0%"
  expect percent_of(25 * 999_999_999, 1) == "2,499,999,997,500.0%"
}

test "dollars are read as people type them" {
  expect read_dollars(each("5000", "5,000", "5 000", "+$5,000", " $ 5000 ")) == 5_000
  expect read_dollars(each("-5000", "-$5,000", "$-5,000", "−5,000", "($5,000)", "( 5000 )"))
    == -5_000
}

test "nothing is guessed from a slip" {
  expect read_dollars(
    each("", "-", "5,00", "50,00", "5.5", "5k", "--5", "(5", "(-5)", "99999999999999999999")
  ) is none
  expect read_dollars(each("1$,000", "500$", "5 00", "9000 500")) is none
}

type FirstDigits = Int where 1 <= it <= 99_999

test "only a comma or a space may come between digits, at the thousands" (first: FirstDigits) {
  for code in 0..128 {
    between = Char(u8(code))
    if between.is_digit() { continue }
    for rest in ["5", "50", "500", "5000"] {
      is_grouped = between is ',' | ' ' and first < 1_000 and rest == "500"
      meant = if is_grouped { some(first * 1_000 + 500) } else { none }
      expect read_dollars("{first}{between}{rest}") == meant
    }
  }
}

test "what's written is read back" (amount: i32) {
  expect read_dollars(signed(amount)) == Int(amount)
}
