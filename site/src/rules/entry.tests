// 10 is hanging, 20 is falling and 30 is waiting.
fn entered(text: Str) -> Entry { Entry(text, Game([10, 20, 30], 7, planted: 1)) }

expect entered(each("7", "07", " 007 ", "\t7\u{a0}")) == :good(7)
expect entered("0") == :good(0) and entered("999") == :good(999) and entered("30") == :good(30)
expect entered(each("", "  ", "\u{a0}")) == :blank
expect entered(each("", "7")).refusal() is none
expect entered(" 010").refusal() == `"010" is already on the tree.`
expect entered("20").refusal() == `"20" is already falling.`

test "anything but one number is refused, and quoted whole" {
  item = each("x", "1000", "-3", "+7", "2.5", "4 5", "4,5", "7,", "٣", "18446744073709551623")
  expect entered(each("{item}", " {item} ")).refusal()
    == "\"{item}\" isn't a whole number from 0 to 999."
}
