// The joint moves that are waiting for their owners.
import ../../share/joint { JointMove }
import ../../share/shown_forest { ShownForest }
import ../../src/forests
import ./endings
import ./forest_frame { ForestFrame }
import ./layout { Shell }
import ./move_card { MoveCard }

view MovesScreen(id: Text) at "/forests/{id}/moves" in Shell {
  live forest = await Server.forests.one(id)
  live watch = endings.watch(@forest.moves.keys(), @forest.moves_awaiting_me())

  <ForestFrame forest={@forest} section={:moves}>
    <div class="row">
      <p class="muted">
        "A joint move gives several stands new years at once, when each of their owners has agreed. Until then it reserves nothing."
      </p>
      if @forest.can_propose_move() {
        <a class="button end" href="/forests/{id}/plan?propose=true">"Propose a joint move"</a>
      }
    </div>
    if @forest.moves.is_empty() { <p class="empty">"No joint move is open."</p> }
    <div class="moves">
      for move_id in @forest.moves.keys().sorted() {
        move = @forest.moves.get(move_id) else continue
        <MoveCard forest={@forest} id={move_id} move={move} watch={@watch}>
          <a
            class="button small end"
            aria-label="Preview joint move {move_id}"
            href={preview_address(@forest, move_id, move)}
          >
            "Preview"
          </a>
        </MoveCard>
      }
    </div>
  </ForestFrame>
}

// The plan with the move's years in place, at the first of them.
fn preview_address(forest: ShownForest, id: Int, move: JointMove) -> Href {
  year = move.shifts.map((_, shift) => shift.to).min() else forest.this_year
  "/forests/{forest.id}/plan?move={id}&year={year}"
}
