// An owner tries years for their stand, sees what each would lead to, and saves one.
import calls
import widgets/toasts
import ../../share/clearings
import ../../share/limit { Objection }
import ../../share/plan { Stand, Terms, Year, years_ahead }
import ../../share/shown_forest { ShownForest }
import ../../share/wording
import ../../src/years
import ./made_cut { MarkButton, Question, QuestionDialog }
import ./move_form { Wishes }
import ./room

// `trial` is the year that's being tried, which the map shows as if it were saved. `on.show` is
// given the year that's most worth looking at for it, and `on.propose` a joint move to start from.
pub view YearPicker(
  forest: ShownForest,
  terms: Terms,
  id: Int,
  stand: Stand,
  edit trial: Year?,
  on.show: Int,
  on.propose: Wishes,
) {
  live decision = calls.deciding_on(stand)
  live picked = @trial else stand.cut_to_come()
  live objection = if @picked is some(year) { objection_to(forest, terms, id, year) } else { none }

  // The server's words, if a neighbor's save got there first.
  var refusal: Text? = none

  // It's the server that says when to ask, since a new year may have begun while this was open.
  var question: Question? = none

  fn try_year(year: Year) {
    @refusal = none
    @trial = if year == stand.cut_to_come() { none } else { year }
    on.show(
      if objection_to(forest, terms, id, year) is some(:too_large(clearing)) {
        clearing.year
      } else {
        year
      }
    )
  }

  fn save(year: Year, unmade_cut: Year? = none) {
    await Server.years.choose(forest.id, id, @decision.seen, year, unmade_cut) catch error {
      if error.code == "cut_may_be_made" { return ask(year) }
      if error.code != "year_refused" { fail error }
      @refusal = error.message
      return
    }

    (@trial, @refusal) = (none, none)
    toasts.show("Stand {stand.number} is planned for {year}.", :success)
  }

  fn withdraw(unmade_cut: Year? = none) {
    await Server.years.withdraw(forest.id, id, @decision.seen, unmade_cut) catch error {
      if error.code != "cut_may_be_made" { fail error }
      ask(none)
    }
  }

  fn ask(planned: Year?) {
    @question = stand.cut_to_come().map(cut => Question { cut, planned })
  }

  fn answer(asked: Question, is_made: Bool) {
    @question = none
    if is_made {
      await made_cut.mark(forest.id, id, @decision.seen)
    } else if asked.planned is some(year) {
      await save(year, asked.cut)
    } else {
      await withdraw(asked.cut)
    }
  }

  <YearGrid forest={forest} terms={terms} id={id} picked={@picked} on.pick={try_year(value)}/>
  <div class="verdict" role="status">
    if @refusal is some(message) {
      <p class="alert danger">"Not saved. {message}"</p>
    } else if @picked is some(year) {
      <Verdict forest={forest} terms={terms} id={id} year={year} objection={@objection}/>
    } else {
      <p class="muted">"Pick a year to see it on the map. Nothing is saved until you say so."</p>
    }
  </div>
  <div class="row">
    if @picked is some(year) and @objection is not none {
      if limit.nearest_year(forest.plan, terms, forest.this_year, id, year) is some(nearest) {
        <button class="primary" on.click={try_year(nearest)}>"Try {nearest} instead"</button>
      }
    } else if @trial is some(year) {
      <button class="primary" on.click={await save(year)}>"Save {year}"</button>
    }
    if @trial is not none {
      <button class="ghost" on.click={(@trial, @refusal) = (none, none)}>"Cancel"</button>
    } else if stand.cut_to_come() is some(year) {
      <button on.click={await withdraw()}>"Withdraw {year}"</button>
    }
    <MarkButton forest={forest} id={id} stand={stand}/>
  </div>
  if @trial is some(year) and @objection is some(:too_large(_)) {
    <WaysToMakeRoom
      forest={forest}
      terms={terms}
      id={id}
      year={year}
      on.propose={on.propose(value)}
    />
  }
  if @question is some(asked) {
    <QuestionDialog
      stand={stand}
      question={asked}
      on.answer={await answer(asked, value)}
      on.close={@question = none}
    />
  }
}

fn objection_to(forest: ShownForest, terms: Terms, id: Int, year: Year) -> Objection? {
  limit.objection(forest.plan, terms, forest.this_year, id, year)
}

// Every year that can be chosen, a decade to a row.
view YearGrid(forest: ShownForest, terms: Terms, id: Int, picked: Year?, on.pick: Year) {
  live fitting = limit.years_that_fit(forest.plan, terms, forest.this_year, id)
  live choices = List.filled_by(years_ahead, i => Year(forest.this_year + i))

  <fieldset class="years" data-never-store="">
    <legend>"Felling year" <small class="muted">" · crossed-out years don't fit"</small></legend>
    <div class="year-grid">
      for year in @choices key year {
        fits = @fitting.has(year)
        <label class.blocked={not fits} style.grid-column={year % 10 + 1}>
          <input
            type="radio"
            name="felling-year"
            aria-label={if fits { "{year}" } else { "{year}, which doesn't fit" }}
            checked={year == picked}
            on.change={on.pick(year)}
          />
          "{year}"
        </label>
      }
    </div>
  </fieldset>
}

view Verdict(forest: ShownForest, terms: Terms, id: Int, year: Year, objection: Objection?) {
  if objection is some(reason) {
    why = wording.objection(forest.plan, terms, forest.owners, id, reason)
    nearest = limit.nearest_year(forest.plan, terms, forest.this_year, id, year)
    <p class="alert danger">"{why} {wording.offer(nearest)}"</p>
  } else {
    <p class="alert success">{forecast(forest, terms, id, year)}</p>

    // This is how an owner finds a year that lets stricter terms come into force.
    if forest.proposal?.terms is some(proposed)
        and objection_to(forest, proposed, id, year) is not none {
      nearest = limit.nearest_year(forest.plan, proposed, forest.this_year, id, year)
      <p class="alert warning">
        "It wouldn't fit the terms that are proposed. {under_proposal(nearest)}"
      </p>
    }
  }
}

view WaysToMakeRoom(forest: ShownForest, terms: Terms, id: Int, year: Year, on.propose: Wishes) {
  live found = room.ways(forest.plan, terms, forest.this_year, id, year)

  <div class="ways">
    if @found.is_empty() {
      <p class="muted">"No single move of another cut would make room for {year}."</p>
    } else {
      <p class="muted">"Or make room for {year} with a joint move:"</p>
      for way in @found {
        stand = wording.stands_by_owner(forest.plan, forest.owners, [way.stand_id])
        <button
          on.click={on.propose(Map.of_pairs([(id, some(year)), (way.stand_id, some(way.to))]))}
        >
          "Move {stand} from {way.from} to {way.to}"
        </button>
      }
    }
  </div>
}

fn under_proposal(nearest: Year?) -> Text {
  year = nearest else return "No year would."
  "The nearest year that would is {year}."
}

// What a year that fits would lead to.
fn forecast(forest: ShownForest, terms: Terms, id: Int, year: Year) -> Text {
  (with_cut, regrowth) = (limit.with_year(forest.plan, id, year), terms.regrowth_years)
  each_year = List.filled_by(regrowth, i => clearings.around(with_cut, id, year + i, regrowth))
  opening = "{year} fits. The stand is open in {wording.years(year, year + regrowth - 1)}"
  largest =
    each_year.max_by(it => (it.area.units, -it.year)) else panic("it's open for a year at least")
  others = largest.stand_ids.filter(other => other != id)
  if others.is_empty() { return "{opening}, and joins no other clearing." }
  names = wording.stands_by_owner(forest.plan, forest.owners, others)
  "{opening}. Its clearing is largest in {largest.year}, at {wording.hectares(largest.area)} with {names}."
}
