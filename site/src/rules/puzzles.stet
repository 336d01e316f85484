// Small games with a high floor and no clock. Each is solved by hanging all of its fruit.
import ./game { Game }

// `par` is the fewest rotations that solve it.
pub data Puzzle {
  key title: Text,
  hint: Text,
  planted: List<Int>,
  falling: List<Int>,
  floor: Int,
  par: Int,
}

pub fn Puzzle.game(self) -> Game { Game(@planted + @falling, @floor, planted: @planted.size) }

pub const all: List<Puzzle> = [
  Puzzle {
    title: "The lean",
    hint: "80 is heading for the floor. Rotate a fork on its way down, and the deeper side is lifted.",
    planted: [20, 40, 60],
    falling: [80],
    floor: 4,
    par: 1,
  },
  Puzzle {
    title: "Even forks",
    hint: "The two sides of 50 are equally deep, so it won't rotate. Roll on to a fork that will.",
    planted: [50, 35, 70, 20, 85],
    falling: [5],
    floor: 4,
    par: 1,
  },
  Puzzle {
    title: "The kink",
    hint: "Rotating the top of a kink only swings it across. Straighten it with one fruit, and lift it with the next.",
    planted: [70, 30, 50],
    falling: [60, 10],
    floor: 4,
    par: 2,
  },
  Puzzle {
    title: "Two in one drop",
    hint: "A fruit can rotate every fork that it passes, even one that it has just lowered.",
    planted: [67, 75, 5, 87, 77, 55, 7],
    falling: [81, 71],
    floor: 5,
    par: 3,
  },
  Puzzle {
    title: "Full house",
    hint: "Three levels have room for exactly seven fruit. Which number has to end up on top?",
    planted: [10, 25, 40],
    falling: [55, 70, 80, 95],
    floor: 4,
    par: 4,
  },
  Puzzle {
    title: "Look ahead",
    hint: "The rings don't know which numbers are coming next, but you do.",
    planted: [57, 63, 49],
    falling: [75, 25, 33, 39],
    floor: 4,
    par: 4,
  },
  Puzzle {
    title: "The thicket",
    hint: "You can only mend the forks that a fruit passes, so make each trip count.",
    planted: [45, 55, 31, 15, 87, 51, 25, 69],
    falling: [59, 83, 93, 19],
    floor: 5,
    par: 4,
  },
  Puzzle {
    title: "Perfect harvest",
    hint: "There are fifteen fruit, and fifteen places. Not one can be wasted.",
    planted: [47, 37, 15, 51, 33, 3, 49, 63, 69],
    falling: [85, 31, 91, 35, 43, 95],
    floor: 5,
    par: 6,
  },
]
