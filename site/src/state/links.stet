// Links to a list of numbers, whose addresses end like `?numbers=10,20,30`.
import browser
import router

pub fn address_of(numbers: [Int]) -> Text {
  query = numbers.map(number => "{number}").join(",")
  "{window.origin}{window.location.pathname}?numbers={query}"
}

// The list in this page's own address, just as it's written there.
pub fn numbers_in_address() -> Text? { router.query("numbers") }
