// The joint moves that are waiting for their owners.
import ../../src/forests
import ./forest_frame { ForestFrame }
import ./layout { Shell }
import ./move_card { MoveCard }

view MovesScreen(id: Text) at "/forests/{id}/moves" in Shell {
  live forest = await Server.forests.one(id)

  <ForestFrame forest={@forest} section={:moves}>
    <div class="row">
      <p class="muted">
        "A joint move gives several stands new years at once, when each of their owners has agreed. Until then it reserves nothing."
      </p>
      if @forest.can_propose_move() {
        <a class="button end" href="/forests/{id}/plan?propose=true">"Propose a joint move"</a>
      }
    </div>
    if @forest.moves.is_empty() { <p class="empty">"No joint move is open."</p> }
    <div class="moves">
      for move_id in @forest.moves.keys().sorted() {
        move = @forest.moves.get(move_id) else continue
        <MoveCard forest={@forest} id={move_id} move={move}>
          <a
            class="button small end"
            aria-label="Preview joint move {move_id}"
            href={move_card.preview_address(@forest, move_id, move)}
          >
            "Preview"
          </a>
        </MoveCard>
      }
    </div>
  </ForestFrame>
}
