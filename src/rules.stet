// How a forest may change. `State.rules` holds every change to these, whichever mutation made it.
// They don't call access.stet, or a mistake there would be in the rule too.
import /share/breaches { BrokenCuts }
import /share/joint { JointMove }
import /share/limit
import /share/plan { Plan, Stand, Terms, Year }
import ./forest { Forest }
import ./roles { Role }

// A forest starts out empty, and in its surveyor's own name.
pub fn may_start(new: Forest, user_id: Str, rank: Int) -> Bool {
  rank >= Role.surveyor.rank()
    and new == Forest { name: new.name, surveyor_id: user_id, moves: Map(), last_move_id: 0 }
}

pub fn may_delete(was: Forest, user_id: Str, rank: Int) -> Bool {
  is_surveyor(was, user_id, rank) and was.owner_ids.is_empty()
}

pub fn may_write(there: Forest, author_id: Str, user_id: Str, rank: Int) -> Bool {
  author_id == user_id and (there.owner_ids.has(user_id) or is_surveyor(there, user_id, rank))
}

// `theirs` are the forests that the person who is being named is in.
pub fn may_name_another(theirs: [Forest], user_id: Str, rank: Int) -> Bool {
  rank >= Role.surveyor.rank() and theirs.all(it => is_surveyor(it, user_id, rank))
}

fn is_surveyor(saved: Forest, user_id: Str, rank: Int) -> Bool {
  rank >= Role.admin.rank() or (rank >= Role.surveyor.rank() and saved.surveyor_id == user_id)
}

// What a change's author has declared about it, which the forest alone can't show.
pub data Declared {
  broken: BrokenCuts = BrokenCuts {},  // the planned cuts that they confirm a survey may break
  unmade_ids: List<Int> = [],  // the stands whose cuts for this year they confirm weren't made
  split_id: Int? = none,  // the stand that they split in two
}

// One person's change to a forest. In `was`, any cut whose year has passed already counts as made.
pub data Change {
  was: Forest,
  now: Forest,
  user_id: Text,
  rank: Int,
  this_year: Year,
  declared: Declared = Declared {},
}

// The rules for a change to a forest. A broken one is logged by its `text`.
pub table Rule | text: Literal {
  records      | "only a forest's surveyor changes its records"
  owned        | "every stand belongs to one of the forest's owners"
  years        | "only a stand's owner chooses its year"
  limit        | "a chosen year hasn't passed, and keeps within the limit"
  timing       | "a chosen year is within 50 years, and after the stand has grown back"
  consent      | "nobody agrees in someone else's name"
  terms        | "new terms have every owner's agreement, and the plan fits them"
  proposal     | "a proposal stands as it was made, until an owner or its maker ends it"
  agreement    | "nobody takes away someone else's agreement"
  borders      | "a border joins two stands, and has the lower id first"
  fellings     | "no cut is recorded as made in a later year"
  ids          | "a stand's id is never used again"
  asked        | "a survey only breaks a planned cut once it's confirmed"
  due          | "this year's cut is only dropped once it's recorded as made, or confirmed as not made"
  sales        | "a sale only takes away this year's felling once it's confirmed as not made"
  moves        | "a joint move stands as it was proposed, until one of its owners ends it or it lapses"
  answers      | "an owner only agrees to a joint move for themselves, and confirms their cuts for this year"
  lapses       | "a joint move lapses when one of its stands changes"
  splits       | "a split shares out a stand's area and neighbors, and changes nothing else in the plan"
}

pub fn Change.keeps(self, rule: Rule) -> Bool {
  claim if @is_allowed() and has_no_lapsed_move(@now, @declared.split_id) { result }

  match rule {
    :records => @respects_records()
    :owned => @keeps_stands_owned()
    :years => @respects_owners_years()
    :limit => @respects_limit()
    :timing => @respects_regrowth_and_reach()
    :consent => @agrees_only_for_self()
    :terms => @has_agreed_terms()
    :proposal => @respects_proposal()
    :agreement => @keeps_others_agreement()
    :borders => @keeps_borders_sound()
    :fellings => @records_no_future_cut()
    :ids => @reuses_no_stand_id()
    :asked => @breaks_no_cut_unasked()
    :due => @keeps_this_years_cuts()
    :sales => @sells_no_fresh_felling_away()
    :moves => @respects_moves()
    :answers => @answers_only_for_self()
    :lapses => has_no_lapsed_move(@now, @declared.split_id)
    :splits => @splits_fairly()
  }
}

// What each mutation proves before it saves, which then drops the moves that have lapsed. The three
// that add up areas aren't known to return, since a sum can overflow.
pub spec fn Change.is_allowed(self) -> Bool {
  opaque
  @respects_records()
    and @keeps_stands_owned()
    and @keeps_borders_sound()
    and @records_no_future_cut()
    and @reuses_no_stand_id()
    and @respects_owners_years()
    and @respects_regrowth_and_reach()
    and @keeps_this_years_cuts()
    and @sells_no_fresh_felling_away()
    and @respects_proposal()
    and @keeps_others_agreement()
    and @agrees_only_for_self()
    and (@leaves_moves_alone() or @is_fair_to_moves())
    and @splits_fairly()
    and (@is_split()
      or if breaks_only(@declared.broken, @was.plan, @now.plan, @now.terms) returns is_kept {
        is_kept
      })
    and (@is_split()
      or if new_years_fit(@was.plan, @now.plan, @now.terms, @this_year) returns is_kept { is_kept })
    and (@now.terms == @was.terms
      or (@now.terms is some(terms)
        and @has_everyones_consent(terms)
        and (if breaches.in_the_way(@now.plan, terms) returns ids { ids.is_empty() })))
}

spec fn Change.leaves_moves_alone(self) -> Bool {
  identical(@now.moves, @was.moves) and @now.last_move_id == @was.last_move_id
}

pub spec fn Change.is_fair_to_moves(self) -> Bool {
  opaque
  @respects_moves() and @answers_only_for_self()
}

// ## The surveyor's records

pub fn Change.respects_records(self) -> Bool {
  is_surveyor(@was, @user_id, @rank) or (has_same_records(@was, @now) and @only_marks_own_cuts())
}

// All that an owner may do to a last felling is to mark their own cut for this year as made.
fn Change.only_marks_own_cuts(self) -> Bool {
  @now.plan.stands.all((id, stand) => {
    earlier = @was.plan.stands.get(id) else return true
    stand.felled == earlier.felled
      or (earlier.owner_id == @user_id
        and earlier.planned == @this_year
        and (earlier.felled else 0) < @this_year
        and stand.felled == @this_year)
  })
}

// This compares all of a forest but its terms, its joint moves, its planned years and its last
// fellings.
pub fn has_same_records(was: Forest, now: Forest) -> Bool {
  now.name == was.name
    and now.surveyor_id == was.surveyor_id
    and now.owner_ids == was.owner_ids
    and now.last_stand_id == was.last_stand_id
    and now.plan.borders == was.plan.borders
    and was.plan.stands.all((id, _) => now.plan.stands.has(id))
    and now.plan.stands.all((id, stand) => {
      was.plan.stands.get(id) is some(earlier)
        and Stand { ..earlier, planned: stand.planned, felled: stand.felled } == stand
    })
}

// A stand is only given to one of the owners, and an owner who has one isn't removed.
pub fn Change.keeps_stands_owned(self) -> Bool {
  @now.plan.stands.all((id, stand) => {
    @now.owner_ids.has(stand.owner_id)
      or (@was.plan.stands.get(id)?.owner_id == stand.owner_id
        and not @was.owner_ids.has(stand.owner_id))
  })
}

// `Plan.touch` would overlook a border whose higher id came first, and so hide a clearing.
pub fn Change.keeps_borders_sound(self) -> Bool {
  has_sound_borders(@now.plan) or not has_sound_borders(@was.plan)
}

pub fn has_sound_borders(saved: Plan) -> Bool {
  saved.borders.all(((a, b)) => a < b and saved.stands.has(a) and saved.stands.has(b))
}

// Otherwise a surveyor could plan a cut by calling it one that was made.
pub fn Change.records_no_future_cut(self) -> Bool {
  @now.plan.stands.all((id, stand) => {
    (stand.felled else @this_year) <= @this_year or stand.felled == @earlier(id)?.felled
  })
}

// An id that came back could be taken for the old stand by a screen that's still open.
pub fn Change.reuses_no_stand_id(self) -> Bool {
  @now.last_stand_id >= @was.last_stand_id and @now.plan.stands.all((id, _) => {
    @was.plan.stands.has(id) or @was.last_stand_id < id <= @now.last_stand_id
  })
}

// A split breaks none, as harms.stet proves.
pub fn Change.breaks_no_cut_unasked(self) -> Bool {
  @is_split() or breaks_only(@declared.broken, @was.plan, @now.plan, @now.terms)
}

// A survey that adds nothing can't break a planned cut, so the slow search is skipped for it.
fn breaks_only(confirmed: BrokenCuts, was: Plan, now: Plan, terms: Terms?) -> Bool {
  adds_nothing(was, now) or confirmed.covers(breaches.broken_by(was, now, terms))
}

// There's no new stand or border, and no stand has another area or last felling, unless that's just
// its planned cut being recorded as made.
pub fn adds_nothing(was: Plan, now: Plan) -> Bool {
  now.borders.all(border => was.borders.has(border)) and now.stands.all((id, stand) => {
    was.stands.get(id) is some(earlier)
      and earlier.area == stand.area
      and (earlier.felled == stand.felled
        or (stand.felled == earlier.planned and stand.planned == earlier.planned))
  })
}

// ## Splits

pub fn Change.is_split(self) -> Bool { @declared.split_id is not none }

pub fn Change.splits_fairly(self) -> Bool {
  id = @declared.split_id else return true
  is_divided(@was.plan, @now.plan, id, @now.last_stand_id)
}

// The stand that this one was before the change, or was a part of.
pub fn Change.origin(self, id: Int) -> Int {
  if @was.plan.stands.has(id) { id } else { @declared.split_id else id }
}

fn Change.earlier(self, id: Int) -> Stand? { @was.plan.stands.get(@origin(id)) }

// `now` is `was` with the new stand `part_id` split off the stand `id`. This doesn't use
// splitting.stet, so that a slip there would be noticed.
pub fn is_divided(was: Plan, now: Plan, id: Int, part_id: Int) -> Bool {
  (some(whole), some(rest), some(part)) =
    (was.stands.get(id), now.stands.get(id), now.stands.get(part_id)) else return false
  not was.stands.has(part_id)
    and rest.area.units + part.area.units == whole.area.units
    and rest == Stand { ..whole, area: rest.area }
    and part.trees == whole.trees
    and part.felled == whole.felled
    and part.planned == (if part.owner_id == whole.owner_id { whole.planned } else { none })
    and now.touch(id, part_id)
    and now.stands.all((other, _) => other == part_id or was.stands.has(other))
    and was.stands.all((other, stand) => {
      other == id
        or (now.stands.get(other) == stand
          and was.touch(id, other) == (now.touch(id, other) or now.touch(part_id, other)))
    })
    and has_other_borders(was, now, id, part_id)
    and has_other_borders(now, was, id, part_id)
}

// `one` has each border of `other`, but for those of the two parts.
fn has_other_borders(one: Plan, other: Plan, id: Int, part_id: Int) -> Bool {
  other.borders.all(((a, b)) => {
    a == id or b == id or a == part_id or b == part_id or one.borders.has((a, b))
  })
}

// ## Felling years

// A stand's year is set or withdrawn by its owner, or set by a joint move that they've agreed to.
// It also goes when the stand changes hands. A part that's split off starts with its stand's year.
pub fn Change.respects_owners_years(self) -> Bool {
  @now.plan.stands.all((id, stand) => {
    if @earlier(id) is some(earlier) and earlier.owner_id == stand.owner_id {
      stand.planned == earlier.planned or stand.owner_id == @user_id or @is_moved_jointly(id)
    } else {
      stand.planned is none
    }
  })
}

// A cut that's planned for this year may be on the ground already. It can also go with its stand,
// or by a joint move, since agreeing to that took the same confirmation.
pub fn Change.keeps_this_years_cuts(self) -> Bool {
  @now.plan.stands.all((id, stand) => {
    @earlier(id)?.planned != @this_year
      or stand.planned == @this_year
      or (stand.felled else 0) >= @this_year
      or @declared.unmade_ids.has(id)
      or (@was.plan.stands.get(id)?.cut_to_come() == @this_year and @is_moved_jointly(id))
  })
}

// Whatever is planned, a stand that changes hands keeps a felling that's recorded for this year.
pub fn Change.sells_no_fresh_felling_away(self) -> Bool {
  @now.plan.stands.all((id, stand) => {
    earlier = @earlier(id) else return true
    earlier.owner_id == stand.owner_id
      or earlier.felled != @this_year
      or (stand.felled else 0) >= @this_year
      or @declared.unmade_ids.has(id)
  })
}

// A split chooses no year, so a cut that was over the limit can stay so in both parts.
pub fn Change.respects_limit(self) -> Bool {
  @is_split() or new_years_fit(@was.plan, @now.plan, @now.terms, @this_year)
}

pub fn new_years_fit(was: Plan, now: Plan, terms: Terms?, this_year: Year) -> Bool {
  now.stands.all((id, stand) => {
    year = stand.planned else return true
    stand.planned == was.stands.get(id)?.planned
      or (year >= this_year and terms is some(it) and limit.first_breach(now, it, id) is none)
  })
}

pub fn Change.respects_regrowth_and_reach(self) -> Bool {
  @now.plan.stands.all((id, stand) => {
    stand.planned is none or stand.planned == @earlier(id)?.planned or @is_in_season(stand)
  })
}

// This doesn't use `years_ahead`, so that a slip there would be noticed.
fn Change.is_in_season(self, stand: Stand) -> Bool {
  (some(year), some(terms)) = (stand.planned, @now.terms) else return false
  has_regrown = if stand.felled is some(felled) {
    year - felled >= terms.regrowth_years
  } else {
    true
  }

  has_regrown and year - @this_year < 50
}

// ## Joint moves

// A move is proposed in its maker's own name, and is never altered. Its id is never used again, or
// an old screen could agree to another move by it.
pub fn Change.respects_moves(self) -> Bool {
  @now.last_move_id >= @was.last_move_id
    and @now.moves.all((id, move) => {
      if @was.moves.get(id) is some(open) {
        move.proposer_id == open.proposer_id
          and move.proposed_in == open.proposed_in
          and move.shifts == open.shifts
      } else {
        @was.last_move_id < id <= @now.last_move_id
          and move.proposer_id == @user_id
          and move.proposed_in == @this_year
          and move.agreed_ids.has(@user_id)
      }
    })
    and @was.moves.all((id, move) => {
      @now.moves.has(id)
        or has_stand_in(move, @user_id)
        or not outlasts(move, @now.plan, @declared.split_id)
    })
}

pub fn Change.answers_only_for_self(self) -> Bool {
  @now.moves.all((id, move) => {
    earlier = @was.moves.get(id)?.agreed_ids else []
    earlier.all(it => move.agreed_ids.has(it))
      and move.agreed_ids.all(it => earlier.has(it) or (it == @user_id and @may_agree_to(move)))
  })
}

fn Change.is_moved_jointly(self, id: Int) -> Bool {
  @was.moves.any((_, move) => move.shifts.has(id) and @saves(move))
}

// Whether this is the last agreement to a move that still stands, and puts all of its years in
// place.
pub fn Change.saves(self, move: JointMove) -> Bool {
  @may_agree_to(move) and still_stands(move, @was.plan) and move.shifts.all((id, shift) => {
    (shift.owner_id == @user_id or move.agreed_ids.has(shift.owner_id))
      and @now.plan.stands.get(id)?.planned == shift.to
  })
}

pub fn Change.may_agree_to(self, move: JointMove) -> Bool {
  has_stand_in(move, @user_id) and move.shifts.all((id, shift) => {
    shift.owner_id != @user_id or shift.from != @this_year or @declared.unmade_ids.has(id)
  })
}

pub fn has_no_lapsed_move(saved: Forest, split_id: Int?) -> Bool {
  saved.moves.all((_, move) => outlasts(move, saved.plan, split_id))
}

// Whether a move stays open after a change that leaves the plan `saved`, and may split a stand.
pub fn outlasts(move: JointMove, saved: Plan, split_id: Int?) -> Bool {
  still_stands(move, saved) and not (split_id is some(id) and move.shifts.has(id))
}

fn has_stand_in(move: JointMove, user_id: Str) -> Bool {
  move.shifts.any((_, shift) => shift.owner_id == user_id)
}

// This doesn't use `joint.are_current`, so that a slip there would be noticed.
pub fn still_stands(move: JointMove, saved: Plan) -> Bool {
  move.shifts.all((id, shift) => {
    saved.stands.get(id) is some(stand)
      and stand.owner_id == shift.owner_id
      and stand.felled == shift.felled
      and stand.cut_to_come() == shift.from
  })
}

// ## The terms

// A proposal is made in its maker's own name, and is never altered or replaced. Any owner can end
// it, but a surveyor only their own.
pub fn Change.respects_proposal(self) -> Bool {
  is_owner = @was.owner_ids.has(@user_id)
  surveys = is_surveyor(@was, @user_id, @rank)
  match (@was.proposal, @now.proposal) {
    (none, none) => true
    (none, some(made)) => made.proposer_id == @user_id
      and (if is_owner { made.agreed_ids.has(@user_id) } else { surveys })
    (some(open), some(kept)) => kept.terms == open.terms and kept.proposer_id == open.proposer_id
    (some(open), none) => is_owner or (surveys and open.proposer_id == @user_id)
  }
}

pub fn Change.keeps_others_agreement(self) -> Bool {
  (some(open), some(kept)) = (@was.proposal, @now.proposal) else return true
  open.agreed_ids.all(id => id == @user_id or kept.agreed_ids.has(id))
}

pub fn Change.agrees_only_for_self(self) -> Bool {
  proposal = @now.proposal else return true
  proposal.agreed_ids.all(id => @has_consent(id, proposal.terms))
}

pub fn Change.has_agreed_terms(self) -> Bool {
  if @now.terms == @was.terms { return true }
  terms = @now.terms else return false
  @has_everyones_consent(terms) and breaches.in_the_way(@now.plan, terms).is_empty()
}

fn Change.has_everyones_consent(self, terms: Terms) -> Bool {
  @was.owner_ids.has(@user_id) and @was.owner_ids.all(id => @has_consent(id, terms))
}

// Whether this owner is making the change, or had already agreed to just these terms.
fn Change.has_consent(self, owner_id: Str, terms: Terms) -> Bool {
  (owner_id == @user_id and @was.owner_ids.has(owner_id))
    or (@was.proposal is some(proposal)
      and proposal.terms == terms
      and proposal.agreed_ids.has(owner_id))
}

// ## Proofs

// A change that's allowed still is, once the moves that it has made lapse are dropped.
pub proof fn lapsing_is_allowed(change: Change, kept: Forest) {
  require change.is_allowed()
  require identical(kept, Forest { ..change.now, moves: kept.moves })
  require kept.has_moves_that_stand(change.now, change.declared.split_id)
  claim Change { ..change, now: kept }.is_allowed()

  prove change.respects_moves() and change.answers_only_for_self()
  prove Change { ..change, now: kept }.is_fair_to_moves()
}
