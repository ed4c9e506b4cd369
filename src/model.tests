// Plays years of a small forest's life on the real server and on a plain model of NOTES.md. They
// have to accept the same requests, offer the same years and end up with the same plan. The model
// calls none of the app's code.
import calls { Edit, Seen }
import random
import server/scenarios { TestClient, day }
import /share/breaches { BrokenCuts }
import /share/plan { Hectares, Terms, Year }
import /share/splitting { NewPart, Side }
import /share/survey { Survey }
import ./agreement
import ./main { play }
import ./owners
import ./stands
import ./village { Village, village }

// Owner 0 is Aino and 1 is Eero. A stand's place in the list is one less than its id.
data Patch { owner: Int, ares: Int, felled: Int? = none, planned: Int? = none }

data Model {
  year: Int = 2027,
  patches: List<Patch>,
  touching: Set<(Int, Int)>,  // in both orders
  largest: Int = 400,
  regrowth: Int = 5,
  moves: Map<Int, Move> = Map(),  // those that are open, by id
  last_move_id: Int = 0,
}

// `years` has each stand's place and its new year. With two owners, the other's answer settles it.
data Move { proposer: Int, years: List<(Int, Int)> }

fn Patch.has_cut_to_come(self) -> Bool { @planned is not none and @planned != @felled }

fn Model.places(self) -> List<Int> { List.filled_by(@patches.size, at => at) }

fn Model.is_due(self, at: Int) -> Bool {
  @patches[at].planned == @year and @patches[at].has_cut_to_come()
}

fn Model.is_open(self, at: Int, year: Int) -> Bool {
  [@patches[at].felled, @patches[at].planned].any(cut => {
    cut is some(start) and start <= year and year <= start + @regrowth - 1
  })
}

fn Model.clearing_ares(self, at: Int, year: Int) -> Int {
  var joined = Set.of([at])
  for _ in @patches {
    for (a, b) in @touching {
      if joined.has(a) and @is_open(b, year) { joined.add(b) }
    }
  }

  var ares = 0
  for member in joined { ares += @patches[member].ares }
  ares
}

// Whether that stand's cut is over the limit, and whether it comes too soon.
fn Model.faults(self, at: Int) -> [Bool; 2] {
  Patch { felled, planned, .. } = @patches[at]
  cut = planned else return [false, false]
  if felled == cut { return [false, false] }
  [@excess(at).any(ares => ares > 0), felled is some(last) and cut < last + @regrowth]
}

// How far over the limit that stand's clearing is, in each year that its cut leaves it open.
fn Model.excess(self, at: Int) -> List<Int> {
  cut = @patches[at].planned else return []
  List.filled_by(@regrowth, later => max(0, @clearing_ares(at, cut + later) - @largest))
}

fn Model.all_faults(self) -> List<Bool> {
  List.filled_by(@patches.size * 2, i => @faults(i / 2)[i % 2])
}

// The cuts that the surveyor has to confirm, to go from `was` to this.
fn Model.broken_since(self, was: Model) -> BrokenCuts {
  var broken = BrokenCuts {}
  for at, patch in @patches {
    ([was_over, was_too_soon], [is_over, is_too_soon]) = (was.faults(at), @faults(at))
    (before, after) = (was.excess(at), @excess(at))
    if is_over and not was_over {
      broken.over.push(at + 1)
    } else if is_over and List.filled_by(@regrowth, i => after[i] > before[i]).has(true) {
      broken.further_over.push(at + 1)
    }

    is_sooner = (patch.felled else 0) > (was.patches[at].felled else 0)
    if is_too_soon and (is_sooner or not was_too_soon) { broken.too_soon.push(at + 1) }
  }

  broken
}

fn Model.fits(self, at: Int, year: Int) -> Bool {
  var tried = copy self
  tried.patches[at].planned = year
  @year <= year <= @year + 49 and @patches[at].felled != year and not tried.faults(at).has(true)
}

fn Model.nearest(self, at: Int, wanted: Int) -> Int? {
  List
    .filled_by(120, i => if i % 2 == 0 { wanted - i / 2 } else { wanted + (i + 1) / 2 })
    .first_where(year => @fits(at, year))
}

fn Model.moved(self, years: [(Int, Int)]) -> Model {
  var moved = copy self
  for (at, year) in years { moved.patches[at].planned = year }
  moved
}

fn Model.all_fit(self, years: [(Int, Int)]) -> Bool {
  years.all(((at, year)) => @moved(years).fits(at, year))
}

fn Model.owns_any(self, owner: Int, years: [(Int, Int)]) -> Bool {
  years.any(((at, _)) => @patches[at].owner == owner)
}

fn Model.has_to_confirm(self, owner: Int, years: [(Int, Int)]) -> Bool {
  years.any(((at, _)) => @patches[at].owner == owner and @is_due(at))
}

// Ends each move whose stands a save has changed since `was`, and returns their ids.
fn Model.lapse(edit self, was: [Patch]) -> List<Int> {
  lapsed = @moves.keys().filter(id => @moves[id].years.any(((at, _)) => {
    Patch { ..@patches[at], ares: 0 } != Patch { ..was[at], ares: 0 }
  }))

  for id in lapsed { @moves.swap_remove(id) }
  lapsed
}

// ## The steps

fn Village.owner(self, owner: Int) -> TestClient {
  if owner == 0 { @aino } else { @eero }
}

fn Village.owner_id(self, owner: Int) -> Text {
  if owner == 0 { @aino_id } else { @eero_id }
}

// A choice, a withdrawal and a correction are sent with `unmade`, which may confirm this year's
// cut.
fn choose(here: Village, edit model: Model, owner: Int, at: Int, year: Int, unmade: Year?) {
  choosing = here.choosing(at + 1, Year(year), unmade)
  drops_cut = model.is_due(at) and year != model.year
  if model.patches[at].owner != owner {
    expect here.owner(owner).send(choosing) fails e and e.kind is :forbidden
  } else if model.fits(at, year) and drops_cut and unmade != Year(model.year) {
    expect here.owner(owner).send(choosing) fails e and e.code == "cut_may_be_made"
  } else if model.fits(at, year) {
    here.owner(owner).send(choosing)
    expect has_just_confirmed(here) == drops_cut
    model.patches[at].planned = year
  } else {
    offer = if model.nearest(at, year) is some(near) { "fits is {near}." } else { "things stand." }
    expect here.owner(owner).send(choosing) fails e and e.message.ends_with(offer)
  }
}

fn withdraw(here: Village, edit model: Model, owner: Int, at: Int, unmade: Year?) {
  is_fair = model.patches[at].owner == owner
    and model.patches[at].has_cut_to_come()
    and (unmade == Year(model.year) or not model.is_due(at))
  expect (here.owner(owner).post_call(here.withdrawing(at + 1, unmade)).status() == 200) == is_fair
  if not is_fair { return }
  expect has_just_confirmed(here) == model.is_due(at)
  model.patches[at].planned = none
}

fn mark(here: Village, edit model: Model, owner: Int, at: Int) {
  is_fair = model.patches[at].owner == owner and model.is_due(at)
  expect (here.owner(owner).post_call(here.marking(at + 1)).status() == 200) == is_fair
  if is_fair { model.patches[at].felled = model.year }
}

fn propose_move(here: Village, edit model: Model, owner: Int, years: [(Int, Int)], unmade: Year?) {
  is_alone = not model.owns_any(1 - owner, years)
  is_fair = years.size >= 2
    and model.owns_any(owner, years)
    and years.all(((at, year)) => model.patches[at].planned != year)
    and model.all_fit(years)
    and (is_alone or model.moves.count((_, it) => it.proposer == owner) < 5)
    and (unmade == Year(model.year) or not model.has_to_confirm(owner, years))
  proposing = here.proposing(years.map(((at, year)) => (at + 1, year)), unmade)
  expect (here.owner(owner).post_call(proposing).status() == 200) == is_fair
  if not is_fair { return }
  expect here.logbook()[0].contains("They confirmed") == model.has_to_confirm(owner, years)
  model.last_move_id += 1
  if is_alone {
    model = model.moved(years)
  } else {
    model.moves[model.last_move_id] = Move { proposer: owner, years }
  }
}

fn agree(here: Village, edit model: Model, owner: Int, id: Int, unmade: Year?) {
  is_accepted = here.owner(owner).post_call(here.agreeing(id, unmade)).status() == 200
  expect is_accepted
    == (model.moves.get(id) is some(open)
      and open.proposer != owner
      and model.all_fit(open.years)
      and (unmade == Year(model.year) or not model.has_to_confirm(owner, open.years)))
  if not is_accepted { return }
  Move { proposer, years } = model.moves.swap_remove(id) else never
  expect here.logbook()[0].contains("They confirmed") == model.has_to_confirm(owner, years)
  expect here.logbook()[0].contains("had confirmed") == model.has_to_confirm(proposer, years)
  model = model.moved(years)
}

fn turn_down(here: Village, edit model: Model, owner: Int, id: Int) {
  expect (here.owner(owner).post_call(here.declining(id)).status() == 200) == model.moves.has(id)
  model.moves.swap_remove(id)
}

// Usually the stand at `at` and one or two others.
fn random_years(model: Model, at: Int, edit rng: random.Rng) -> List<(Int, Int)> {
  var others = model.places().filter(other => other != at)
  rng.shuffle(edit others)
  count = [1, 2, 2, 2, 2, 3, 3][rng.below(7)]
  ([at] + others)[..count].map(it => (it, model.year + rng.below(16)))
}

// Usually that of an open move.
fn random_move_id(model: Model, edit rng: random.Rng) -> Int {
  ids = model.moves.keys() + [model.last_move_id]
  ids[rng.below(ids.size)]
}

// The surveyor saves `corrected`, and confirms it if they're asked and `insists`.
fn correct(
  here: Village,
  edit model: Model,
  corrected: Model,
  at: Int,
  insists: Bool,
  unmade: Year?,
) {
  (seen, patch) = (here.survey(at + 1), corrected.patches[at])
  change = Edit.of(seen, Survey {
    ..seen,
    owner_id: here.owner_id(patch.owner),
    area: Hectares.units(patch.ares),
    felled: patch.felled.map(year => Year(year)),
    neighbors: model.places().filter(it => corrected.touching.has((at, it))).map(it => it + 1),
  })

  broken = corrected.broken_since(model)
  for too_few in all_but_one(broken) {
    expect here.sanna.send(Server.stands.correct(here.id, at + 1, change, too_few)) fails e
      and e.message.contains("Confirm that it's right")
  }

  if broken != BrokenCuts {} and not insists { return }
  correcting = Server.stands.correct(here.id, at + 1, change, broken, unmade)
  was = model.patches[at]
  drops_cut = patch.owner != was.owner
    and (was.planned == model.year or was.felled == model.year)
    and patch.felled != model.year
  if drops_cut and unmade != Year(model.year) {
    expect here.sanna.send(correcting) fails e and e.code == "cut_may_be_made"
    return
  }

  _ = here.sanna.send(correcting)
  if corrected != model { expect has_just_confirmed(here) == drops_cut }
  if broken != BrokenCuts {} {
    entry = here.logbook()[0]
    expect entry.contains("over the limit") == (broken.over.size + broken.further_over.size > 0)
    expect entry.contains("grown back") == (broken.too_soon.size > 0)
  }

  model = corrected
}

fn has_just_confirmed(here: Village) -> Bool { here.logbook()[0].contains("hadn't been made") }

// Each way to leave one cut out of a confirmation.
fn all_but_one(cuts: BrokenCuts) -> List<BrokenCuts> {
  cuts.over.map(id => BrokenCuts { ..cuts, over: cuts.over.filter(it => it != id) })
    + cuts.further_over.map(id => BrokenCuts {
      ..cuts,
      further_over: cuts.further_over.filter(it => it != id),
    })
    + cuts.too_soon.map(id => BrokenCuts { ..cuts, too_soon: cuts.too_soon.filter(it => it != id) })
}

fn random_correction(model: Model, at: Int, edit rng: random.Rng) -> Model {
  var corrected = copy model
  edit patch = corrected.patches[at]
  match rng.below(6) {
    0 => patch.ares = 50 + 50 * rng.below(6)
    1 => patch.felled = none
    2 => {
      (patch.owner, patch.planned) = (1 - patch.owner, none)
      patch.felled = [patch.felled, patch.felled, model.year, model.year - 7, none][rng.below(5)]
    }
    3 => {
      other = (at + 1 + rng.below(model.patches.size - 1)) % model.patches.size
      for pair in [(at, other), (other, at)] {
        if model.touching.has(pair) {
          corrected.touching.swap_remove(pair)
        } else {
          corrected.touching.add(pair)
        }
      }
    }
    else => patch.felled = model.year - rng.below(4)
  }

  corrected
}

// The surveyor splits `part` off the stand at `at`. `sides` is by the neighbors' places.
fn split(
  here: Village,
  edit model: Model,
  at: Int,
  part: Patch,
  sides: Map<Int, Side>,
  unmade: Year?,
) {
  (whole, new) = (copy model.patches[at], model.patches.size)
  (area, spot) = (Hectares.units(part.ares), here.stand(at + 1).spot)
  sent = NewPart { number: "{new + 1}", area, spot, owner_id: here.owner_id(part.owner) }
  splitting =
    here.splitting(at + 1, sent, Map.of_pairs(sides.map((it, side) => (it + 1, side))), unmade)
  drops_cut = model.is_due(at) and part.owner != whole.owner
  is_fair = part.ares < whole.ares
    and model.places().all(other => sides.has(other) == model.touching.has((at, other)))
    and (unmade == Year(model.year) or not drops_cut)
  expect here.sanna.post_call(splitting).status() == (if is_fair { 200 } else { 400 })
  if not is_fair { return }
  expect has_just_confirmed(here) == drops_cut

  model.patches[at].ares -= part.ares
  planned = if part.owner == whole.owner { whole.planned } else { none }
  model.patches.push(Patch { ..part, felled: whole.felled, planned })
  for pair in [(at, new), (new, at)] { model.touching.add(pair) }
  for other, side in sides {
    if side != :rest {
      for pair in [(other, new), (new, other)] { model.touching.add(pair) }
    }

    if side == :part {
      for pair in [(other, at), (at, other)] { model.touching.swap_remove(pair) }
    }
  }

  lapsed = model.moves.keys().filter(id => model.moves[id].years.any(((it, _)) => it == at))
  for id in lapsed { model.moves.swap_remove(id) }
  expect_lapses_logged(here, lapsed)
}

// Now and then it leaves a neighbor out, or has one too many.
fn random_sides(model: Model, at: Int, edit rng: random.Rng) -> Map<Int, Side> {
  places = model.places().filter(other => model.touching.has((at, other)) != (rng.below(40) == 0))
  Map.of(places, other => (other, Side.all[rng.below(3)]))
}

fn change_terms(here: Village, edit model: Model, largest: Int, regrowth: Int) {
  if (largest, regrowth) == (model.largest, model.regrowth) { return }
  (terms, proposed) = (terms_of(largest, regrowth), Model { ..model, largest, regrowth })
  here.aino.send(Server.agreement.propose(here.id, terms))
  agreeing = Server.agreement.agree(here.id, Seen.of(terms))
  if proposed.all_faults().has(true) {
    expect here.eero.send(agreeing) fails e and e.message.contains("can't come into force")
    here.eero.send(Server.agreement.turn_down(here.id, Seen.of(terms)))
  } else {
    here.eero.send(agreeing)
    model = proposed
  }
}

fn terms_of(largest: Int, regrowth: Int) -> Terms {
  Terms { largest_clearing: Hectares.units(largest), regrowth_years: regrowth }
}

fn pass_a_year(edit here: Village, edit model: Model) {
  here.skip(365 * day)
  (next, patches) = (model.year + 1, copy model.patches)
  model.moves.retain((_, move) => move.years.all(((at, year)) => {
    year >= next and not (patches[at].has_cut_to_come() and (patches[at].planned else 0) <= next)
  }))

  for edit patch in model.patches {
    if patch.planned == model.year { (patch.felled, patch.planned) = (model.year, none) }
  }

  model.year += 1
}

fn expect_same(here: Village, model: Model) {
  shown = here.forest()
  expect shown.this_year == model.year and shown.terms == terms_of(model.largest, model.regrowth)
  for at, patch in model.patches {
    stand = shown.plan.stands[at + 1]
    expect stand.owner_id == here.owner_id(patch.owner) and stand.area.units == patch.ares
    expect stand.felled.map(year => Int(year)) == patch.felled
    expect stand.planned.map(year => Int(year)) == patch.planned
  }

  expect shown.plan.stands.size == model.patches.size
  expect shown.moves.keys().sorted() == model.moves.keys().sorted()
  expect shown.plan.borders.size * 2 == model.touching.size
  expect shown.plan.borders.all(((a, b)) => model.touching.has((a - 1, b - 1)))
}

// The logbook names a planned year that has come or gone, but not if that cut had been made
// and still is.
fn expect_logged(here: Village, was: Patch, now: Patch) {
  if was.planned == now.planned { return }
  entry = here.logbook()[0]
  if was.planned is some(year) {
    expect entry.contains("{year}") == (was.has_cut_to_come() or now.felled != year)
  }

  if now.planned is some(year) { expect entry.contains("{year}") }
}

fn expect_lapses_logged(here: Village, ids: [Int]) {
  for id in ids {
    expect here.logbook()[0].contains("'s joint move {id} ")
      or here.logbook()[0].contains("'s joint move {id},")
  }
}

// Five stands in a row, whose owners alternate. The model has two owners, so Liisa leaves.
fn start_with(here: Village) -> Model {
  var model = Model { patches: [], touching: Set() }
  for at, ares in [200, 150, 100, 250, 150] {
    model.patches.push(Patch { owner: at % 2, ares })
    _ = here.add_stand(here.owner_id(at % 2), Hectares.units(ares), if at > 0 { [at] } else { [] })
    if at > 0 {
      for pair in [(at - 1, at), (at, at - 1)] { model.touching.add(pair) }
    }
  }

  here.agree_on(terms_of(model.largest, model.regrowth))
  here.sanna.send(Server.owners.remove(here.id, here.liisa_id))
  model
}

test "the server agrees with a plain model, as the years go by" (seed: u32) with scenarios {
  set_time_limit(4m)
  play(() => {
    var here = village(), rng = random.new(seed)
    var model = start_with(here)
    for _ in 0..186 {
      at = rng.below(model.patches.size)
      owner = if rng.below(8) == 0 { rng.below(2) } else { model.patches[at].owner }
      (was, year, step) = (copy model.patches, model.year, rng.below(32))
      unmade: Year? = [none, Year(year - 1), Year(year), Year(year)][rng.below(4)]
      match step {
        0..=6 => choose(here, edit model, owner, at, model.year - 1 + rng.below(10), unmade)
        7 => choose(here, edit model, owner, at, model.year + 48 + rng.below(3), unmade)
        8 => withdraw(here, edit model, owner, at, unmade)
        9..=12 => {
          corrected = random_correction(model, at, edit rng)
          correct(here, edit model, corrected, at, rng.below(2) == 0, unmade)
        }
        13..=14 => change_terms(here, edit model, 300 + 100 * rng.below(3), 2 + rng.below(6))
        15..=17 => choose(here, edit model, owner, at, model.year, unmade)
        18..=19 => mark(here, edit model, owner, at)
        20 => pass_a_year(edit here, edit model)
        21..=26 => {
          years = random_years(model, at, edit rng)
          propose_move(here, edit model, owner, years, unmade)
        }
        27..=29 => {
          id = random_move_id(model, edit rng)
          agree(here, edit model, owner, id, unmade)
        }
        30 => {
          part = Patch { owner: rng.below(2), ares: 50 + 50 * rng.below(2) }
          sides = random_sides(model, at, edit rng)
          split(here, edit model, at, part, sides, unmade)
        }
        else => {
          id = random_move_id(model, edit rng)
          turn_down(here, edit model, owner, id)
        }
      }

      if model.year == year { expect_lapses_logged(here, model.lapse(was)) }
      expect_same(here, model)
      if step < 20 { expect_logged(here, was[at], model.patches[at]) }
    }
  })
}
