// What the browser remembers between visits.
import json { Json }
import storage
import ../rules/crops { Crop }
import ../rules/round { Round }

// The scores are kept by the name of their crop, and the solutions by the title of their puzzle.
data Records {
  best_scores: Map<Text, Int> = Map(),
  solutions: Map<Text, Int> = Map(),
  is_muted: Bool = false,
}

Records is Json

live saved = storage.slot("leaning-number-tree", Records {})

pub live is_muted = @saved.value.is_muted

pub fn toggle_sound() { @saved.change(it => it.is_muted = not it.is_muted) }

pub fn best_score(crop: Crop) -> Int { @saved.value.best_scores.get(crop.name) else 0 }

// This takes the whole round, so that no caller can credit a score to a crop that didn't earn it.
pub fn note_score(round: Round) {
  crop = round.scoring_crop() else return
  score = round.game.score()
  if score <= best_score(crop) { return }

  // Another tab may have just saved a better one.
  @saved.change(it => it.best_scores[crop.name] = max(score, it.best_scores.get(crop.name) else 0))
}

pub fn fewest_rotations(puzzle: Str) -> Int? { @saved.value.solutions.get(puzzle) }

pub fn note_solution(puzzle: Str, rotations: Int) {
  @saved.change(
    it => it.solutions[puzzle] = min(rotations, it.solutions.get(puzzle) else rotations)
  )
}
