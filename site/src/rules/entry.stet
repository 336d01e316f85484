// What's typed in Next number, and whether a game can take it.
import unicode
import ./exercise { Flaw, number_in }
import ./game { Game }
import ./tree { reading }

pub type Entry =
  | blank
  | good(number: Int)
  | not_a_number(item: Text)
  | hanging(item: Text)
  | falling(item: Text)

pub fn Entry.new(text: Str, game: Game) -> Entry { from_item(unicode.trim(text), game) }

fn from_item(item: Str, game: Game) -> Entry {
  claim (result is :blank) == item.is_empty()
  claim match result {
    :blank => true
    :good(n) => number_in(item) == n and not reading(game.tree).has(n) and game.falling() != n
    :not_a_number(quoted) => quoted == item and number_in(item) is none
    :hanging(quoted) => quoted == item and number_in(item) is some(n) and reading(game.tree).has(n)
    :falling(quoted) => quoted == item and number_in(item) is some(n) and game.falling() == n
  }

  if item.is_empty() { return :blank }
  number = number_in(item) else return :not_a_number(item)
  match game.whereabouts(number) {
    some(:hanging) => :hanging(item)
    some(:falling) => :falling(item)
    none => :good(number)
  }
}

// Why it can't be added, if there's anything to say.
pub fn Entry.refusal(self) -> Text? {
  match self {
    :blank | :good(_) => none
    :not_a_number(item) => Flaw.not_a_number(item).message()
    :hanging(item) => "\"{item}\" is already on the tree."
    :falling(item) => "\"{item}\" is already falling."
  }
}
