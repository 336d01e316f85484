fn words(numbers: [Int], level: Int, floor: Int = 7) -> Text {
  var game = Game(numbers, floor, planted: numbers.size - 1)
  for _ in 0..level { game.advance() }
  "{caption(game).event} {caption(game).advice}".trim()
}

expect words([3, 2, 1, 9], 0) == "Here comes 9."

expect words([3, 2, 1, 9], 1)
  == "9 is more than 3, so it goes right. Rotate 3 to shorten its left side!"

expect words([3, 2, 1, 9], 2) == "Every fruit is off the floor."

expect words([1, 5, 3, 2], 1)
  == "2 is more than 1, so it goes right. A kink. Start with the fork below, on the right."

expect words([1, 5, 3, 2], 2)
  == "2 is less than 5, so it goes left. Rotate 5 to straighten the kink!"

expect words([1, 5, 3, 2], 3)
  == "2 is less than 3, so it goes left. 3 hangs evenly, so it won't rotate."

expect words([1, 5, 3, 2], 4, floor: 4) == "2 touched the floor."

expect words([1, 5, 3], 1)
  == "3 is more than 1, so it goes right. Rotating 1 would tip it the other way."

expect words([1, 2, 3, 4], 2, floor: 4).ends_with("Rotate 2 to save this fruit!")
expect words([7, 3, 5, 1], 2, floor: 4).ends_with("Rotating 3 would aim it at the floor.")

expect words([64, 24, 69, 55, 45, 43], 2, floor: 5)
  == "43 is more than 24, so it goes right. Wait! A lower fork can save this fruit."
