// A student's own list of numbers, as it's typed or linked. It's taken whole or refused.
import unicode

const fewest = 2
const most = 64
const largest = 999

pub type Flaw = not_a_number(item: Text) | repeat(item: Text, number: Int) | wrong_count(count: Int)
pub type Exercise = good(numbers: List<Int>) | refused(flaw: Flaw)

pub fn Exercise.new(text: Str) -> Exercise { from_items(unicode.words(text.replace(",", " "))) }

pub fn number_in(item: Str) -> Int? {
  claim (result is not none)
    == (item.size > 0 and item.bytes.all(c => c is '0'..='9') and value_of_digits(item, 10) <= 999)
  claim if result is some(n) { n == value_of_digits(item, 10) }

  number = try item.parse_digits(10)
  if number <= largest { number } else { none }
}

// Each of the first `count` items is a number, and not that of an earlier item.
spec fn are_sound(items: [Str], count: Int) -> Bool {
  require count <= items.size

  every i in 0..count {
    number_in(items[i]) is not none
      and every j in 0..i { number_in(items[j]) != number_in(items[i]) }
  }
}

fn from_items(items: [Str]) -> Exercise {
  claim (result is :good(_)) == (are_sound(items, items.size) and 2 <= items.size <= 64)
  claim match result {
    :good(taken) => taken.size == items.size
      and every i, item in items { number_in(item) == taken[i] }
    :refused(:not_a_number(quoted)) => any i, item in items {
      item == quoted and are_sound(items, i) and number_in(item) is none
    }
    :refused(:repeat(quoted, n)) => any i, item in items {
      item == quoted
        and are_sound(items, i)
        and number_in(item) == n
        and not are_sound(items, i + 1)
    }
    :refused(:wrong_count(count)) => count == items.size and are_sound(items, count)
  }

  var numbers = List<Int>()
  for item in items {
    number = number_in(item) else return :refused(:not_a_number(item))
    if numbers.has(number) { return :refused(:repeat(item, number)) }
    numbers.push(number)
  }

  if fewest <= numbers.size <= most { :good(numbers) } else { :refused(:wrong_count(numbers.size)) }
}

pub fn Flaw.message(self) -> Text {
  match self {
    :not_a_number(item) => "\"{item}\" isn't a whole number from 0 to {largest}."
    :repeat(item, number) => "\"{item}\" repeats {number}."
    :wrong_count(count) =>
      "This list has {count.with_noun("number", "numbers")}, and needs {fewest} to {most}."
  }
}
