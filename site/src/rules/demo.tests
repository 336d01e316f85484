import ./comparison { Comparison }

test "pressing at the rings holds much more fruit than leaving the tree alone" {
  crop = each(crops.Crop.all)
  var advised = 0, untouched = 0
  for seed in 0..10 {
    var round = round_of(crop.numbers(seed))
    while round.game.ending() is none { play(edit round, 0.1) }
    advised += round.game.score()
    untouched += Comparison(round.game).untouched.score
  }

  expect advised * 2 > untouched * 3
}
