// The words under the stage, which say what the fruit will do and what a press would do.
import ../rules/advice { Shape, shapes }
import ../rules/game { Game }

pub data Caption { event: Text, advice: Text = "", shape: Shape = :even }

pub fn caption(game: Game) -> Caption {
  fruit = game.falling() else return Caption { event: ending_words(game) }
  :fork(left, number, right) = game.passing() else return Caption { event: "Here comes {fruit}." }
  shape = shapes(game).get(number) else panic("every fork has a shape")
  deeper = if left.depth() > right.depth() { "left" } else { "right" }
  Caption { event: turn_words(fruit, number), advice: advice_words(shape, number, deeper), shape }
}

fn turn_words(fruit: Int, fork: Int) -> Text {
  if fruit < fork { return "{fruit} is less than {fork}, so it goes left." }
  "{fruit} is more than {fork}, so it goes right."
}

fn advice_words(shape: Shape, fork: Int, deeper: Str) -> Text {
  match shape {
    :even => "{fork} hangs evenly, so it won't rotate."
    :leaning => "Rotate {fork} to shorten its {deeper} side!"
    :elbow => "Rotate {fork} to straighten the kink!"
    :kinked => "A kink. Start with the fork below, on the {deeper}."
    :rescue => "Rotate {fork} to save this fruit!"
    :trap => "Rotating {fork} would aim it at the floor."
    :spoiler => "Wait! A lower fork can save this fruit."
    :tilted => "Rotating {fork} would tip it the other way."
  }
}

fn ending_words(game: Game) -> Text {
  if game.ending() != some(:touched_floor) { return "Every fruit is off the floor." }
  "{game.numbers[game.attached - 1]} touched the floor."
}
