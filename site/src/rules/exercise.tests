import random

expect Exercise(" 300,100\n200 , 00 999,") == :good([300, 100, 200, 0, 999])
expect Exercise("07 0000000000000000000000008") == :good([7, 8])

fn refusal(text: Str) -> Text {
  if Exercise(text) is :refused(flaw) { flaw.message() } else { "" }
}

fn up_to(last: Int) -> Text { List.filled_by(last + 1, n => "{n}").join(" ") }

expect refusal("10 20 010 x") == `"010" repeats 10.`
expect refusal("10 2.5 10") == `"2.5" isn't a whole number from 0 to 999.`
expect refusal("7") == "This list has 1 number, and needs 2 to 64."
expect refusal(each("", " ,\n")) == "This list has 0 numbers, and needs 2 to 64."
expect refusal(up_to(63)) == ""
expect refusal(up_to(64)) == "This list has 65 numbers, and needs 2 to 64."
expect refusal(up_to(70) + " 0") == `"0" repeats 0.`

test "only digits make a number, and a bad item is reported before a bad count" {
  item = each("-3", "-0", "+3", "1000", "1e2", "0x1", "1;2", "1_0", "٣", "18446744073709551623")
  expect refusal(each("5 {item}", "{item} 5", "{item}"))
    == "\"{item}\" isn't a whole number from 0 to 999."
}

test "any good list reads back as it was written, whatever separates its numbers" (seed: Int) {
  separators = [",", " ", "\n", "\r\n", "\t", "\u{a0}", ",,", " , \n"]
  var writer = random.new(seed)
  count = 2 + writer.below(63)
  numbers = writer.sample(List.filled_by(1000, n => n), count)
  var text = ""
  for number in numbers {
    text.add(separators[writer.below(separators.size)])
    text.add(number.zero_pad(writer.below(5)))
  }

  expect Exercise(text) == :good(numbers)
}
