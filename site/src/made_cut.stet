// A cut that's planned for this year may have been made already, and only its owner can say.
import calls
import widgets/dialog
import widgets/toasts
import ../../share/joint { Shifts }
import ../../share/plan { Stand, Year }
import ../../share/shown_forest { ShownForest }
import ../../src/years
import ./endings

const is_final = "Once it's marked as made, only the surveyor can undo that."

// This draws nothing unless the stand's cut is still to come this year.
pub view MarkButton(forest: ShownForest, id: Int, stand: Stand, ...button) {
  live decision = calls.deciding_on(stand)

  if stand.is_due(forest.this_year) {
    <button
      aria-label="Mark {forest.this_year} as made for stand {stand.number}"
      on.click={
        question = "Has stand {stand.number} been felled in {forest.this_year}?"
        if await dialog.confirm(question, is_final, accept: "Mark it as made") {
          await mark(forest.id, id, @decision.seen)
        }
      }
      ...
    >
      "Mark {forest.this_year} as made"
    </button>
  }
}

pub fn mark(forest_id: Text, id: Int, seen: calls.Seen<Stand>) {
  await Server.years.mark_made(forest_id, id, seen)
  toasts.show("The cut of stand {seen.value.number} is marked as made.", :success)
}

// The owner has asked to move their cut in the year `cut` to `planned`, or to withdraw it.
pub data Question { cut: Year, planned: Year? }

// `on.answer` is given whether the cut has been made.
pub view QuestionDialog(stand: Stand, question: Question, on.answer: Bool, on.close) {
  live title = "Has stand {stand.number} been felled in {question.cut}?"

  <dialog.AlertDialog aria-label={@title} on.close={on.close()}>
    <h2>{@title}</h2>
    <p>
      "If it has, the cut has to stay in the plan, so that no neighbor cuts beside it too soon. {is_final}"
    </p>
    <footer>
      <button class="ghost" autofocus on.click={on.close()}>"Cancel"</button>
      <button on.click={on.answer(false)}>
        if question.planned is some(year) { "No, move it to {year}" } else { "No, withdraw it" }
      </button>
      <button on.click={on.answer(true)}>"Yes, mark it as made"</button>
    </footer>
  </dialog.AlertDialog>
}

// Asks about each of the user's cuts that a joint move would take from this year. `on.confirm` is
// given that year if none has been made. One that has is marked, and that ends the questions.
// `watch` is told of the open moves that this makes lapse.
pub view MoveQuestions(
  forest: ShownForest,
  shifts: Shifts,
  watch: endings.watch<Int>? = none,
  on.confirm: Year,
  on.close,
) {
  // This year is the earliest that a cut can have, and may have begun while the page was open.
  live cut = shifts
      .filter_map((_, it) => if it.owner_id == forest.my_id { it.from } else { none })
      .min()
    else forest.this_year
  live ids = forest.plan.in_order(joint.due_cuts(shifts, forest.my_id, @cut))
  var answered = 0

  fn mark_made(id: Int, seen: calls.Seen<Stand>) {
    if watch is some(watching) {
      await watching.end(forest.moves_of([id]), () => await mark(forest.id, id, seen))
    } else {
      await mark(forest.id, id, seen)
    }

    await on.close()
  }

  if @ids.get(@answered) is some(id) and forest.plan.stands.get(id) is some(stand) {
    <MoveQuestion
      key={id}
      stand={stand}
      question={Question { cut: @cut, planned: shifts[id].to }}
      on.made={await mark_made(id, value)}
      on.unmade={if @answered + 1 < @ids.size { @answered += 1 } else { await on.confirm(@cut) }}
      on.close={on.close()}
    />
  }
}

// Each question has its own decision, which goes by the stand as it was when that was asked.
view MoveQuestion(
  stand: Stand,
  question: Question,
  on.made: calls.Seen<Stand>,
  on.unmade,
  on.close,
) {
  live decision = calls.deciding_on(stand)

  <QuestionDialog
    stand={stand}
    question={question}
    on.answer={if value { await on.made(@decision.seen) } else { await on.unmade() }}
    on.close={on.close()}
  />
}
