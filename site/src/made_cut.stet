// A cut that's planned for this year may have been made already, and only its owner can say.
import calls
import widgets/dialog
import widgets/toasts
import ../../share/plan { Stand, Year }
import ../../share/shown_forest { ShownForest }
import ../../src/years

const is_final = "Once it's marked as made, only the surveyor can undo that."

// This draws nothing unless the stand's cut is still to come this year.
pub view MarkButton(forest: ShownForest, id: Int, stand: Stand, ...button) {
  live decision = calls.deciding_on(stand)

  if stand.is_due(forest.this_year) {
    <button
      aria-label="Mark {forest.this_year} as made for stand {stand.number}"
      on.click={
        question = "Has stand {stand.number} been felled in {forest.this_year}?"
        if await dialog.confirm(question, is_final, accept: "Mark it as made") {
          await mark(forest.id, id, @decision.seen)
        }
      }
      ...
    >
      "Mark {forest.this_year} as made"
    </button>
  }
}

pub fn mark(forest_id: Text, id: Int, seen: calls.Seen<Stand>) {
  await Server.years.mark_made(forest_id, id, seen)
  toasts.show("The cut of stand {seen.value.number} is marked as made.", :success)
}

// The owner has asked to move their cut in the year `cut` to `planned`, or to withdraw it.
pub data Question { cut: Year, planned: Year? }

// `on.answer` is given whether the cut has been made.
pub view QuestionDialog(stand: Stand, question: Question, on.answer: Bool, on.close) {
  live title = "Has stand {stand.number} been felled in {question.cut}?"

  <dialog.AlertDialog aria-label={@title} on.close={on.close()}>
    <h2>{@title}</h2>
    <p>
      "If it has, the cut has to stay in the plan, so that no neighbor cuts beside it too soon. {is_final}"
    </p>
    <footer>
      <button class="ghost" autofocus on.click={on.close()}>"Cancel"</button>
      <button on.click={on.answer(false)}>
        if question.planned is some(year) { "No, move it to {year}" } else { "No, withdraw it" }
      </button>
      <button on.click={on.answer(true)}>"Yes, mark it as made"</button>
    </footer>
  </dialog.AlertDialog>
}
