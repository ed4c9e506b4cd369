// These tests break each rule in `State.rules` on purpose. The mutations never do, so nothing else
// would notice if a rule were weakened or removed.
import time
import /share/breaches { BrokenCuts }
import /share/joint { JointMove, shifts_of }
import /share/plan { Plan, Stand, Terms, Year, in_a_row, stand }
import /share/shown_forest { Proposal }
import /share/splitting { NewPart, Side }
import /share/survey

const in_2027 = time.parse("2027-06-01T12:00:00Z") else panic("that's a moment")

// Returns the rule that stops `user_id` from making this edit, or none if it's allowed.
fn broken_rule(
  before: State,
  user_id: Str,
  role: Role,
  make_edit: fn(edit State, edit saved_state.Tx),
) -> Text? {
  var after = copy before, tx = saved_state.fake_tx(user_id, in_2027, role.rank())
  make_edit(edit after, edit tx)
  saved_state.run_rules(before, after, edit tx)
  tx.broken_rule.map(error => "{error.text()}")
}

test "only staff can set someone else's name" {
  expect broken_rule(State {}, "aino", :owner, (db, _) => db.names.put("aino", "Aino")) is none
  expect broken_rule(State {}, "eero", :owner, (db, _) => db.names.put("aino", "Aino")) is not none
  expect broken_rule(State {}, "sanna", :surveyor, (db, _) => db.names.put("aino", "Aino")) is none
}

test "only an admin, or the surveyor of every forest that someone is in, can rename them" {
  var before = State {}
  before.forests.put("f", Private("f", sample_forest()))
  ristos = Forest { name: "Koivuniemi", surveyor_id: "risto", owner_ids: ["eero"] }
  before.forests.put("another", Private("another", ristos))
  (user_id, role) = each(("sanna", Role.surveyor), ("risto", Role.surveyor), ("admin", Role.admin))
  renamed = each("aino", "eero")
  broken = broken_rule(before, user_id, role, (db, _) => db.names.put(renamed, "Nobody"))
  expect (broken is none) == (user_id == "admin" or (user_id == "sanna" and renamed == "aino"))
}

test "only a surveyor can start a forest, and only in their own name" {
  new = Forest { name: "Kuusiharju", surveyor_id: "sanna" }
  expect broken_rule(
    State {},
    "sanna",
    :surveyor,
    (db, tx) => db.save_forest(edit tx, "f", new, ""),
  ) is none
  expect broken_rule(State {}, "sanna", :owner, (db, tx) => db.save_forest(edit tx, "f", new, ""))
    is not none
  expect broken_rule(
    State {},
    "risto",
    :surveyor,
    (db, tx) => db.save_forest(edit tx, "f", new, ""),
  ) is not none
}

// Sanna surveys it. Aino's stand 1 touches Eero's stand 2, which touches her stand 3. The year of
// that one has passed. She has agreed to `proposed`.
fn sample_forest() -> Forest {
  row = in_a_row([stand(3.0, planned: 2030), stand(2.0, owner: "eero"), stand(0.5, planned: 2026)])
  Forest {
    name: "Kuusiharju",
    surveyor_id: "sanna",
    owner_ids: ["aino", "eero"],
    plan: row,
    terms: Terms { largest_clearing: 4.0, regrowth_years: 5 },
    proposal: Proposal { terms: proposed, proposer_id: "aino", agreed_ids: ["aino"] },
    last_stand_id: 3,
  }
}

const proposed = Terms { largest_clearing: 3.0, regrowth_years: 5 }

// Returns the rule that stops this edit of the sample forest, or none if it's allowed.
fn stopped_by(user_id: Str, make_edit: fn(edit Forest)) -> Text? {
  stopped_in(sample_forest(), user_id, make_edit)
}

fn stopped_in(stored: Forest, user_id: Str, make_edit: fn(edit Forest)) -> Text? {
  stopped_declaring(stored, user_id, Declared {}, make_edit)
}

fn stopped_declaring(
  stored: Forest,
  user_id: Str,
  declared: Declared,
  make_edit: fn(edit Forest),
) -> Text? {
  var before = State {}, edited = stored.as_of(2027)
  before.forests.put("f", Private("f", stored))
  make_edit(edit edited)
  role: Role = match user_id {
    "admin" => :admin
    "sanna" | "risto" => :surveyor
    else => :owner
  }

  broken_rule(
    before,
    user_id,
    role,
    (db, tx) => db.save_declared(edit tx, "f", edited, "edited it", declared),
  )
}

test "only a forest's surveyor changes its records" {
  expect stopped_by(each("sanna", "admin"), it => it.owner_ids.push("liisa")) is none
  rule = "only a forest's surveyor changes its records"
  other = each("aino", "risto")
  expect stopped_by(other, it => it.owner_ids.push("liisa")) == rule
  expect stopped_by(other, it => it.name = "Mine") == rule
  expect stopped_by(other, it => it.surveyor_id = other) == rule
  expect stopped_by(other, it => it.plan.stands[1].area = 0.5) == rule
  expect stopped_by(other, it => it.plan.stands[4] = stand(1.0)) == rule
  expect stopped_by(other, it => it.plan.stands.swap_remove(2)) == rule
  expect stopped_by(other, it => it.plan.borders.clear()) == rule
  expect stopped_by(other, it => it.last_stand_id = 9) == rule
}

test "a border joins two stands, and has the lower id first" {
  rule = "a border joins two stands, and has the lower id first"
  expect stopped_by("sanna", it => it.plan.borders.add((1, 3))) is none
  wrong = each((3, 1), (2, 2), (0, 1), (3, 4))
  expect stopped_by("sanna", it => it.plan.borders.add(wrong)) == rule
  expect stopped_by("sanna", it => it.plan.stands.swap_remove(3)) == rule
}

test "a forest whose borders were already wrong is refused" {
  var stored = sample_forest()
  stored.plan.borders.add((3, 1))
  expect stopped_in(stored, "sanna", it => it.name = "Renamed")
    == "every saved border joins two stands, and has the lower id first"
}

const only_if_confirmed = "a survey only breaks a planned cut once it's confirmed"

test "a survey only breaks a planned cut once it's confirmed" {
  expect stopped_by("sanna", it => it.plan.stands[1].area = 4.0) is none
  expect stopped_by("sanna", it => it.plan.stands[1].area = 4.01) == only_if_confirmed
  expect stopped_by("sanna", it => it.plan.stands[2].felled = 2026) == only_if_confirmed
  expect stopped_by("sanna", it => it.plan.stands[1].felled = 2025) is none
  expect stopped_by("sanna", it => it.plan.stands[1].felled = 2026) == only_if_confirmed

  // Stand 3 is still open in 2030, when stand 1 is felled.
  var larger = sample_forest()
  larger.plan.stands[3].area = 1.5
  expect stopped_in(larger, "sanna", it => it.plan.borders.add((1, 3))) == only_if_confirmed
}

test "a confirmation is for one change to one forest, and for the cuts that it names" {
  over = Declared { broken: BrokenCuts { over: [1] } }
  expect stopped_despite("f", Declaration { count: 2, declared: over }) is none
  expect stopped_despite("f", Declaration { count: 1, declared: over }) == only_if_confirmed
  expect stopped_despite("another", Declaration { count: 2, declared: over }) == only_if_confirmed
  cuts = each(BrokenCuts {}, BrokenCuts { over: [2] }, BrokenCuts { too_soon: [1] })
  expect stopped_despite("f", Declaration { count: 2, declared: Declared { broken: cuts } })
    == only_if_confirmed
}

// Puts stand 1 over the limit, in the change that gives the forest `id` this confirmation.
fn stopped_despite(id: Str, given: Declaration) -> Text? {
  var before = State {}, edited = sample_forest().as_of(2027)
  before.forests.put("f", Private("f", sample_forest()))
  before.declarations.put("f", Declaration {
    count: 1,
    declared: Declared { broken: BrokenCuts { over: [1] } },
  })

  edited.plan.stands[1].area = 4.01
  broken_rule(before, "sanna", :surveyor, (db, tx) => {
    db.declarations.put(id, given)
    db.save_forest(edit tx, "f", edited, "edited it")
  })
}

test "no cut is recorded as made in a later year" {
  expect stopped_by("sanna", it => it.plan.stands[3].felled = 2027) is none
  expect stopped_by("sanna", it => it.plan.stands[3].felled = 2028)
    == "no cut is recorded as made in a later year"
}

test "a stand's id is never used again" {
  rule = "a stand's id is never used again"
  was = Forest { ..sample_forest(), last_stand_id: 4 }
  expect stopped_in(was, "sanna", it => add_stand(edit it, 5, last_id: 5)) is none
  expect stopped_in(was, "sanna", it => add_stand(edit it, 4, last_id: 5)) == rule
  expect stopped_in(was, "sanna", it => add_stand(edit it, 5, last_id: 4)) == rule
  expect stopped_in(was, "sanna", it => it.last_stand_id = 3) == rule
}

fn add_stand(edit edited: Forest, id: Int, last_id: Int) {
  edited.plan.stands[id] = stand(1.0)
  edited.last_stand_id = last_id
}

test "every stand belongs to one of the forest's owners" {
  rule = "every stand belongs to one of the forest's owners"
  expect stopped_by("sanna", it => it.plan.stands[2].owner_id = "aino") is none
  expect stopped_by("sanna", it => it.plan.stands[1].owner_id = "liisa") == rule
  expect stopped_by("sanna", it => it.owner_ids = ["aino"]) == rule
}

test "nobody agrees in someone else's name" {
  rule = "nobody agrees in someone else's name"
  both = Proposal { terms: proposed, proposer_id: "aino", agreed_ids: ["aino", "eero"] }
  expect stopped_by("eero", it => it.proposal = both) is none
  expect stopped_by(each("aino", "sanna"), it => it.proposal = both) == rule
  altered = Proposal { ..both, terms: Terms { ..proposed, largest_clearing: 50.0 } }
  expect stopped_by("eero", it => it.proposal = altered) == rule
  expect stopped_by("sanna", it => it.proposal = Proposal { ..both, agreed_ids: ["aino", "sanna"] })
    == rule
}

const proposal_stands = "a proposal stands as it was made, until an owner or its maker ends it"

fn proposal_by(proposer_id: Str, agreed_ids: List<Text> = []) -> Proposal {
  Proposal { terms: proposed, proposer_id, agreed_ids }
}

test "an owner or the surveyor proposes terms, in their own name" {
  settled = Forest { ..sample_forest(), proposal: none }
  expect stopped_in(settled, "eero", it => it.proposal = proposal_by("eero", ["eero"])) is none
  expect stopped_in(settled, "sanna", it => it.proposal = proposal_by("sanna")) is none
  expect stopped_in(settled, "sanna", it => it.proposal = proposal_by("eero")) == proposal_stands
  expect stopped_in(settled, "eero", it => it.proposal = proposal_by("eero")) == proposal_stands
  expect stopped_in(settled, "risto", it => it.proposal = proposal_by("risto")) == proposal_stands
}

test "any owner can end a proposal, but a surveyor only their own" {
  expect stopped_by(each("aino", "eero"), it => it.proposal = none) is none
  expect stopped_by(each("sanna", "admin", "liisa"), it => it.proposal = none) == proposal_stands
  sannas = Forest { ..sample_forest(), proposal: proposal_by("sanna") }
  expect stopped_in(sannas, "sanna", it => it.proposal = none) is none
  handed_over = Forest { ..sannas, surveyor_id: "risto" }
  expect stopped_in(handed_over, each("sanna", "risto"), it => it.proposal = none)
    == proposal_stands
}

test "nobody alters or replaces a proposal" {
  other_terms = Proposal { ..proposal_by("aino"), terms: Terms { ..proposed, regrowth_years: 1 } }
  expect stopped_by(each("aino", "eero", "sanna"), it => it.proposal = other_terms)
    == proposal_stands
  expect stopped_by("eero", it => it.proposal = proposal_by("eero", ["aino", "eero"]))
    == proposal_stands
}

test "nobody takes away someone else's agreement" {
  expect stopped_by("aino", it => it.proposal = proposal_by("aino")) is none
  expect stopped_by(each("eero", "sanna", "admin"), it => it.proposal = proposal_by("aino"))
    == "nobody takes away someone else's agreement"
}

test "new terms have every owner's agreement, and the plan fits them" {
  rule = "new terms have every owner's agreement, and the plan fits them"
  expect stopped_by("eero", it => it.terms = proposed) is none
  expect stopped_by(each("aino", "sanna", "admin"), it => it.terms = proposed) == rule
  expect stopped_by("eero", it => it.terms = Terms { ..proposed, regrowth_years: 1 }) == rule
  expect stopped_by("eero", it => it.terms = none) == rule

  // Stand 1 is over this limit.
  var was = sample_forest()
  was.plan.stands[1].area = 3.5
  now = Forest { ..was, terms: proposed }
  expect not rules.Change { was, now, user_id: "eero", rank: 0, this_year: 2027 }.has_agreed_terms()

  // Stand 1 wouldn't have grown back by 2030.
  was.plan.stands[1] = stand(1.0, planned: 2030, felled: 2026)
  too_soon = Forest { ..was, terms: proposed }
  expect not rules.Change {
    was,
    now: too_soon,
    user_id: "eero",
    rank: 0,
    this_year: 2027,
  }.has_agreed_terms()
}

test "only a stand's owner chooses its year" {
  rule = "only a stand's owner chooses its year"
  other = each("eero", "sanna", "admin")
  expect stopped_by("aino", it => it.plan.stands[1].planned = 2040) is none
  expect stopped_by(other, it => it.plan.stands[1].planned = 2040) == rule
  expect stopped_by(other, it => it.plan.stands[1].planned = none) == rule
  expect stopped_by("sanna", it => it.plan.stands[1].owner_id = "eero") == rule
  expect stopped_by("sanna", it => it.plan.stands[4] = stand(1.0, planned: 2040)) == rule
}

test "a chosen year hasn't passed, and keeps within the limit" {
  rule = "a chosen year hasn't passed, and keeps within the limit"
  expect stopped_by("eero", it => it.plan.stands[2].planned = 2035) is none
  expect stopped_by("eero", it => it.plan.stands[2].planned = 2034) == rule
  expect stopped_by("aino", it => it.plan.stands[1].planned = 2026) == rule
}

test "a chosen year is within 50 years, and after the stand has grown back" {
  rule = "a chosen year is within 50 years, and after the stand has grown back"
  expect stopped_by("aino", it => it.plan.stands[3].planned = each(2031, 2076)) is none
  expect stopped_by("aino", it => it.plan.stands[3].planned = each(2030, 2077)) == rule
}

// The sample forest, with Aino's stand 1 planned for this year.
fn due_forest() -> Forest {
  var due = sample_forest()
  due.plan.stands[1].planned = 2027
  due
}

test "this year's cut is only dropped once it's recorded as made, or confirmed as not made" {
  (user_id, owner_id, planned) =
    each(("aino", "aino", some(Year(2028))), ("aino", "aino", none), ("sanna", "eero", none))

  var stored = due_forest()
  stored.plan.stands[1].felled = each(none, some(2000))
  dropped = Stand { ..stored.plan.stands[1], owner_id, planned }
  declared = Declared { unmade_ids: each(List<Int>(), [1], [3], [3, 1]) }
  stopped = stopped_declaring(stored, user_id, declared, it => it.plan.stands[1] = dropped)
  expect stopped == (if declared.unmade_ids.has(1) { none } else { some(Text(Rule.due.text)) })
}

test "this year's cut can go once it's recorded as made, or with its stand" {
  sold = stand(3.0, felled: 2027, owner: "eero")
  expect stopped_in(due_forest(), "sanna", it => it.plan.stands[1] = sold) is none
  expect stopped_in(due_forest(), "sanna", it => it.plan = survey.removed(it.plan, 1)) is none
}

test "a sale only takes away this year's felling once it's confirmed as not made" {
  var stored = sample_forest()
  stored.plan.stands[1] =
    stand(3.0, planned: each(none, some(Year(2070))), felled: each(Year(2027), 2026))
  was = stored.plan.stands[1]
  (owner_id, planned) = each(("aino", was.planned), ("eero", none))
  now = Stand { ..was, owner_id, planned, felled: each(none, some(Year(2020)), was.felled) }
  declared = Declared { unmade_ids: each(List<Int>(), [1], [3]) }
  is_unasked =
    owner_id == "eero" and was.felled == 2027 and now.felled != 2027 and declared.unmade_ids != [1]
  expect stopped_declaring(stored, "sanna", declared, it => it.plan.stands[1] = now)
    == (if is_unasked { some(Text(Rule.sales.text)) } else { none })
}

test "an owner can only mark their own cut for this year as made, and can't take it back" {
  rule = "only a forest's surveyor changes its records"
  expect stopped_in(due_forest(), "aino", it => it.plan.stands[1].felled = 2027) is none
  expect stopped_in(due_forest(), "aino", it => it.plan.stands[1].felled = 2026) == rule
  for other in ["eero", "risto"] {
    expect stopped_in(due_forest(), other, it => it.plan.stands[1].felled = 2027) == rule
  }

  expect stopped_by("aino", it => it.plan.stands[each(1, 3)].felled = 2027) == rule

  var made = due_forest()
  made.plan.stands[1].felled = 2027
  expect stopped_in(made, "aino", it => it.plan.stands[1].felled = none) == rule
}

// Eero proposes 2028 for his stand 2, and 2038 for Aino's stand 1.
fn eeros_move(saved: Forest) -> JointMove {
  shifts = shifts_of(saved.plan, [(1, 2038), (2, 2028)])
  JointMove { proposer_id: "eero", proposed_in: 2027, shifts, agreed_ids: ["eero"] }
}

fn add_move(edit saved: Forest, id: Int, move: JointMove) {
  saved.moves[id] = move
  saved.last_move_id = max(id, saved.last_move_id)
}

fn with_eeros_move(take saved: Forest) -> Forest {
  add_move(edit saved, 1, eeros_move(saved))
  saved
}

test "a joint move is proposed this year, in its maker's own name, and under a new id" {
  (was, move) = (Forest { ..sample_forest(), last_move_id: 1 }, eeros_move(sample_forest()))
  expect stopped_in(was, "eero", it => add_move(edit it, 2, move)) is none
  expect stopped_in(was, "eero", it => add_move(edit it, 1, move)) == Rule.moves.text
  expect stopped_in(was, "eero", it => it.moves[2] = move) == Rule.moves.text
  expect stopped_in(was, "eero", it => it.last_move_id = 0) == Rule.moves.text
  wrong = each(
    JointMove { ..move, proposer_id: "aino" },
    JointMove { ..move, proposed_in: 2028 },
    JointMove { ..move, agreed_ids: [] },
  )

  expect stopped_in(was, "eero", it => add_move(edit it, 2, wrong)) == Rule.moves.text
}

test "nobody alters a joint move, and only its owners end it" {
  (was, user_id) = (with_eeros_move(sample_forest()), each("aino", "eero", "sanna", "admin"))
  expect stopped_in(was, user_id, it => it.moves[1].shifts[1].to = 2039) == Rule.moves.text
  expect stopped_in(was, user_id, it => it.moves[1].shifts.swap_remove(1)) == Rule.moves.text
  expect stopped_in(was, user_id, it => it.moves[1].proposer_id = "aino") == Rule.moves.text
  expect stopped_in(was, user_id, it => it.moves[1].proposed_in = 2028) == Rule.moves.text
  expect (stopped_in(was, user_id, it => it.moves.clear()) is none) == was.owner_ids.has(user_id)
}

test "an owner only agrees to a joint move for themselves, and confirms their cuts for this year" {
  (was, rule) = (with_eeros_move(sample_forest()), Rule.answers.text)
  expect stopped_in(was, "aino", it => it.moves[1].agreed_ids.push("aino")) is none
  other = each("eero", "sanna", "admin")
  expect stopped_in(was, other, it => it.moves[1].agreed_ids.push("aino")) == rule
  expect stopped_in(was, "sanna", it => it.moves[1].agreed_ids.push("sanna")) == rule
  expect stopped_in(was, "aino", it => it.moves[1].agreed_ids = ["aino"]) == rule

  due = with_eeros_move(due_forest())
  declared = Declared { unmade_ids: [each(1, 3)] }
  stopped = stopped_declaring(due, "aino", declared, it => it.moves[1].agreed_ids.push("aino"))
  expect stopped == (if declared.unmade_ids == [1] { none } else { some(Text(rule)) })
}

fn save_move(edit saved: Forest, move: JointMove) {
  saved.plan = joint.with_years(saved.plan, move.shifts)
}

test "another owner's year is only saved by the last agreement to a move, with all of its years" {
  var was = with_eeros_move(sample_forest())
  expect stopped_in(was, "aino", it => save_move(edit it, was.moves[1])) is none
  for other in ["eero", "sanna", "admin"] {
    expect stopped_in(was, other, it => save_move(edit it, was.moves[1])) == Rule.years.text
  }

  // Aino takes Eero's agreement for half of the move, or for other years.
  (first, second) = each((2030, 2028), (2039, 2028), (2038, 2029))
  expect stopped_in(was, "aino", it => {
    it.plan.stands[1].planned = Year(first)
    it.plan.stands[2].planned = Year(second)
  }) == Rule.years.text

  // The move has lapsed, or no longer fits.
  var lapsed = copy was
  lapsed.plan.stands[2].planned = 2060
  expect stopped_in(lapsed, "aino", it => save_move(edit it, was.moves[1])) == Rule.years.text
  was.plan.stands[3].area = 2.5
  expect stopped_in(was, "aino", it => save_move(edit it, was.moves[1])) == Rule.limit.text
}

test "the last owner to agree has to confirm her cut for this year too" {
  due = with_eeros_move(due_forest())
  declared = Declared { unmade_ids: [each(1, 3)] }
  stopped = stopped_declaring(due, "aino", declared, it => save_move(edit it, due.moves[1]))
  expect (stopped is none) == (declared.unmade_ids == [1])
}

test "a move of a stand whose cut was made doesn't let its record go too, unasked" {
  var made = Forest { ..due_forest(), surveyor_id: "aino" }
  made.plan.stands[1].felled = 2027
  was = with_eeros_move(made)
  var now = copy was
  save_move(edit now, was.moves[1])
  now.plan.stands[1].felled = none
  change = rules.Change { was, now, user_id: "aino", rank: Role.surveyor.rank(), this_year: 2027 }
  expect change.respects_owners_years() and not change.keeps_this_years_cuts()
}

test "a joint move lapses when one of its stands changes, even if a save would keep it" {
  var before = State {}, edited = with_eeros_move(sample_forest()).as_of(2027)
  before.forests.put("f", Private("f", edited))
  edited.plan.stands[1].planned = 2035
  expect broken_rule(before, "aino", :owner, (db, tx) => db.save_forest(edit tx, "f", edited, ""))
    is none
  expect broken_rule(before, "aino", :owner, (db, _) => db.forests.put("f", Private("f", edited)))
    == Rule.lapses.text
}

const split_of_1 = Declared { split_id: 1 }

// Splits 1 ha off Aino's stand 1, as stand 4. Only that part then touches stand 2.
fn split(edit saved: Forest, owner_id: Str = "aino") {
  part = NewPart { number: "1b", area: 1.0, spot: saved.plan.stands[1].spot, owner_id }
  saved.plan = splitting.applied(saved.plan, 1, 4, part, Map.of_pairs([(2, Side.part)])) else never
  saved.last_stand_id = 4
}

// Returns the rule that stops that split, if Sanna makes this edit along with it.
fn stopped_with_split(make_edit: fn(edit Plan)) -> Text? {
  stopped_declaring(sample_forest(), "sanna", split_of_1, it => {
    split(edit it)
    make_edit(edit it.plan)
  })
}

test "a new stand only has a year as a part that the surveyor splits off for the same owner" {
  was = sample_forest()
  expect stopped_declaring(was, each("sanna", "admin"), split_of_1, it => split(edit it)) is none
  expect stopped_declaring(was, "aino", split_of_1, it => split(edit it)) == Rule.records.text
  expect stopped_in(was, "sanna", it => split(edit it)) == Rule.years.text
  expect stopped_with_split(it => it.stands[4].owner_id = "eero") == Rule.years.text
  expect stopped_with_split(it => it.stands[4].planned = each(none, some(Year(2031))))
    == Rule.years.text
}

test "a split shares out a stand's area and neighbors, and changes nothing else in the plan" {
  rule = Rule.splits.text
  expect stopped_with_split(it => it.borders.add((1, 2))) is none
  expect stopped_with_split(it => it.stands[4].area = each(0.99, 1.01)) == rule
  expect stopped_with_split(it => it.stands[4].trees = :birch) == rule
  for id in [1, 3, 4] {
    expect stopped_with_split(it => it.stands[id].felled = 2020) == rule
  }

  for border in [(1, 4), (2, 4), (2, 3)] {
    expect stopped_with_split(it => it.borders.swap_remove(border)) == rule
  }

  for border in [(1, 3), (3, 4)] {
    expect stopped_with_split(it => it.borders.add(border)) == rule
  }

  expect stopped_declaring(sample_forest(), "sanna", split_of_1, it => it.plan.stands[1].area = 9.0)
    == rule
}

test "a part only loses this year's cut once that's confirmed as not made" {
  declared = Declared { ..split_of_1, unmade_ids: each(List<Int>(), [1], [4]) }
  stopped = stopped_declaring(due_forest(), "sanna", declared, it => split(edit it, "eero"))
  expect stopped == (if declared.unmade_ids == [4] { none } else { some(Text(Rule.due.text)) })
}

test "a joint move lapses when one of its stands is split, even if a save would keep it" {
  var before = State {}, edited = with_eeros_move(sample_forest()).as_of(2027)
  before.forests.put("f", Private("f", edited))
  split(edit edited)
  is_kept = each(false, true)
  broken = broken_rule(before, "sanna", :surveyor, (db, tx) => {
    db.save_declared(edit tx, "f", edited, "split it", split_of_1)
    if is_kept { db.forests.put("f", Private("f", edited)) }
  })

  expect broken == (if is_kept { some(Text(Rule.lapses.text)) } else { none })
}

test "an owner can't take back a cut whose year has passed" {
  expect stopped_by("aino", it => it.plan.stands[3].felled = none)
    == "only a forest's surveyor changes its records"
}

test "the logbook has each change to a forest, and is never changed itself" {
  var before = State {}, tx = saved_state.fake_tx("sanna", in_2027, Role.surveyor.rank())
  new = Forest { name: "Kuusiharju", surveyor_id: "sanna" }
  expect broken_rule(before, "sanna", :surveyor, (db, _) => db.forests.put("f", Private("f", new)))
    == "each change to a forest is in its logbook"

  before.save_forest(edit tx, "f", new, "started the forest")
  key = before.logbook.all().keys()[0]
  expect broken_rule(before, "admin", :admin, (db, _) => db.logbook.remove(key))
    == "the logbook is never changed"
}

test "only someone in a forest writes in its logbook, in their own name" {
  rule = "only someone in a forest writes in its logbook, in their own name"
  var before = State {}
  before.forests.put("f", Private("f", sample_forest()))
  expect broken_rule(before, "eero", :owner, (db, _) => note_by(edit db, "f", "eero")) is none
  expect broken_rule(before, "sanna", :surveyor, (db, _) => note_by(edit db, "f", "sanna")) is none
  expect broken_rule(before, "eero", :owner, (db, _) => note_by(edit db, "f", "aino")) == rule
  expect broken_rule(before, "risto", :surveyor, (db, _) => note_by(edit db, "f", "risto")) == rule
  expect broken_rule(before, "eero", :owner, (db, _) => note_by(edit db, "gone", "eero")) == rule
}

fn note_by(edit db: State, id: Str, author_id: Str) {
  entry = Entry { at: in_2027, author_id, text: "Hello", is_note: true }
  db.logbook.insert((id, "1"), Private(id, entry))
}

test "whichever change writes it, nobody adds more than 2,000 entries to a logbook in a day" {
  var before = State {}
  for id in ["f", "another"] { before.forests.put(id, Private(id, sample_forest())) }
  (id, author_id, at) = each(
    ("f", "eero", in_2027),
    ("f", "aino", in_2027),
    ("another", "eero", in_2027),
    ("f", "eero", in_2027 - 24h),
  )

  entry = Entry { at, author_id, text: "Hello", is_note: false }
  for n in 0..2_000 {
    before.logbook.insert((id, "earlier {n}"), Private(id, entry))
  }

  broken = broken_rule(before, "eero", :owner, (db, _) => note_by(edit db, "f", "eero"))
  expect (broken is not none) == ((id, author_id, at) == ("f", "eero", in_2027))
}

test "only its surveyor can delete a forest, once it has no owners" {
  var before = State {}
  before.forests.put("full", Private("full", sample_forest()))
  before.forests.put("empty", Private("empty", Forest { name: "New", surveyor_id: "sanna" }))
  expect broken_rule(before, "sanna", :surveyor, (db, _) => db.forests.remove("empty")) is none
  expect broken_rule(before, "risto", :surveyor, (db, _) => db.forests.remove("empty")) is not none
  expect broken_rule(before, "sanna", :surveyor, (db, _) => db.forests.remove("full")) is not none
}
