// The picture of a round, which fills whatever room it's given.
import page
import ../rules/round { Round }
import ../rules/tree { Tree }
import ./branches { Branches }
import ./fruit { Fruit, hue }
import ./layout { Bead, Grid, digits_for, spots, stage_grid }
import ./marks { Depths, Rings, Route, Spotlight }
import ./pose { Pose }
import ./scenery { Backdrop, Canopy }
import ./rustle { Rustle }

pub view Stage(round: Round) {
  var width = 900.0
  var height = 560.0

  live game = round.game
  live all_numbers = @game.numbers
  live passing = @game.passing()
  live columns = @game.attached + (if @game.falling() is none { 0 } else { 1 })

  // Making room on the ground for a third digit moves the tree. So the numbers that the round began
  // with have their room from the start, and one that's added gets none until it falls.
  live digits = digits_for(round.first_numbers + @all_numbers[..@columns])
  live grid = stage_grid(@width, @height, @game.floor, @columns, @digits)
  live target = Pose(round, @grid)
  var pose = @target
  live hanging = @pose.beads.filter(bead => not @pose.is_bud(bead))

  task glide {
    var last_frame = await Window.next_frame()
    loop {
      now = await Window.next_frame()
      if @pose != @target {
        @pose = @pose.glided(@target, share_of_the_way(now - last_frame))
      }

      last_frame = now
    }
  }

  task measure {
    await page.watch_rect("#stage", found => {
      if found is some(box) and box.width > 0.0 { (@width, @height) = (box.width, box.height) }
    })
  }

  <svg id="stage" viewBox="0 0 {@width} {@height}" role="img" aria-label={description(@game.tree)}>
    <Backdrop width={@width} height={@height} ground={@grid.ground}/>
    <Levels grid={@grid} is_touched={@game.ending() == some(:touched_floor)}/>
    <NumberLine beads={@hanging} all_numbers={@all_numbers} grid={@grid}/>
    <Branches beads={@hanging} radius={@pose.radius}/>
    <Route game={@game} pose={@pose}/>
    <Spotlight passing={@passing} pose={@pose} progress={round.progress}/>
    if @game.ending() is none { <Rings game={@game} pose={@pose}/> }
    // A fruit comes out from behind the leaves, but they mustn't hide a badge that has risen.
    if @game.level == 0 { <Falling pose={@pose} all_numbers={@all_numbers}/> }
    <Canopy width={@width}/>
    // These keep clear of where the fruit comes to rest, and fruit that's gliding passes in front.
    <Depths passing={@passing} pose={@target} grid={@grid}/>
    <g class="hanging">
      for bead in @hanging key bead.spot.number {
        <Fruit
          number={bead.spot.number}
          all_numbers={@all_numbers}
          at={bead.at}
          radius={@pose.radius}
        />
      }
    </g>
    if @game.level > 0 { <Falling pose={@pose} all_numbers={@all_numbers}/> }
    if @game.rotations > 0 {
      <Rustle key={@game.rotations} at={@pose.tumbler?.at} radius={@pose.radius}/>
    }
  </svg>
}

view Falling(pose: Pose, all_numbers: [Int]) {
  tumbler = pose.tumbler else return

  <g class="falling">
    <Fruit
      number={tumbler.number}
      all_numbers={all_numbers}
      at={tumbler.at}
      radius={pose.radius}
      spin={tumbler.spin}
    />
  </g>
}

fn description(tree: Tree) -> Text {
  if tree == :bare { return "An empty tree" }
  "A tree with " + spots(tree).map(spot => "{spot.number} at level {spot.level}").join(", ")
}

fn share_of_the_way(milliseconds: F64) -> F64 {
  if Window.matches_media("(prefers-reduced-motion: reduce)") { return 1.0 }
  1.0 - (-milliseconds / 75.0).exp()
}

view Levels(grid: Grid, is_touched: Bool) {
  for level in 1..grid.floor {
    <path class="level" d="M 0 {grid.y(level)} H {grid.width}"/>
    <text class="level-name" x="6" y={grid.y(level) - 5.0}>"{level}"</text>
  }
  <path class="floor" class.touched={is_touched} d="M 0 {grid.ground} H {grid.width}"/>
}

// Each number is written on the ground, straight below its fruit.
view NumberLine(beads: List<Bead>, all_numbers: [Int], grid: Grid) {
  <g class="number-line" class.crowded={grid.number_rows() > 1}>
    for column, bead in beads key bead.spot.number {
      <path class="plumb-line" d="M {bead.at.x} {bead.at.y} V {grid.ground}"/>
      <text
        x={bead.at.x}
        y={grid.number_y(column)}
        fill="oklch(0.83 0.13 {hue(bead.spot.number, all_numbers)})"
      >
        "{bead.spot.number}"
      </text>
    }
  </g>
}
