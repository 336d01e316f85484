// A small, still picture of a tree. Anything below the floor goes on down into the ground.
import ../rules/tree { Tree }
import ./branches { Branches }
import ./fruit { Fruit }
import ./layout { Grid, spots }

pub view Portrait(tree: Tree, all_numbers: [Int], floor: Int) {
  live count = spots(tree).size
  live grid = Grid { width: 300.0, top: 24.0, ground: 196.0, floor, columns: @count }
  live beads = @grid.beads(tree)

  <svg viewBox="0 0 300 216" role="img" aria-label="{@count} fruit, {tree.depth()} deep">
    <Branches beads={@beads} radius={@grid.radius()}/>
    for bead in @beads key bead.spot.number {
      <Fruit
        number={bead.spot.number}
        all_numbers={all_numbers}
        at={bead.at}
        radius={@grid.radius()}
      />
    }
    <rect y={@grid.ground} width="300" height="20"/>
    <path class.touched={tree.depth() >= floor} d="M 0 {@grid.ground} H 300"/>
  </svg>
}
