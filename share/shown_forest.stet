// A forest as the people in it see it.
import ./joint { JointMove }
import ./plan { Hectares, Plan, Terms, Year }

pub data Owner { key id: Text, name: Text }

// What someone is in one forest. They may be both, and a stranger is neither.
pub data Standing { is_owner: Bool, is_surveyor: Bool }

// Terms that are waiting for every owner to agree.
pub data Proposal { terms: Terms, proposer_id: Text, agreed_ids: List<Text> = [] }

pub data ShownForest {
  key id: Text,
  name: Text,
  surveyor_id: Text,
  surveyor: Text,
  owners: List<Owner>,
  emails: Map<Text, Text> = Map(),  // of the owners and the surveyor, by id
  my_id: Text,
  standing: Standing,
  this_year: Year,
  plan: Plan,
  terms: Terms?,
  proposal: Proposal?,
  moves: Map<Int, JointMove> = Map(),  // those that are open, by id
}

pub fn ShownForest.owner_name(self, id: Str) -> Text {
  @owners.first_where(owner => owner.id == id)?.name else ""
}

// Which of the style sheet's eight colors stands for this owner. The last is gray, and is also for
// a new stand that has no owner yet.
pub fn ShownForest.owner_color(self, id: Str) -> Int {
  (@owners.find_where(owner => owner.id == id) else 7) % 8
}

// Their stands' ids, by number.
pub fn ShownForest.stands_of(self, owner_id: Str) -> List<Int> {
  @plan.in_order(@plan.stands.filter((_, stand) => stand.owner_id == owner_id).keys())
}

pub fn ShownForest.awaits_my_answer(self) -> Bool {
  @standing.is_owner and @proposal is some(proposal) and not proposal.agreed_ids.has(@my_id)
}

pub fn ShownForest.can_propose_move(self) -> Bool {
  @terms is not none and @plan.stands.any((_, stand) => stand.owner_id == @my_id)
}

// Their ids, oldest first.
pub fn ShownForest.moves_awaiting_me(self) -> List<Int> {
  @moves.filter((_, move) => move.awaits(@my_id)).keys().sorted()
}

// The ids of the open moves that have any of these stands.
pub fn ShownForest.moves_of(self, stand_ids: [Int]) -> List<Int> {
  @moves.filter((_, move) => stand_ids.any(id => move.shifts.has(id))).keys()
}

pub fn ShownForest.is_over_limit(self, area: Hectares) -> Bool {
  @terms is some(terms) and area > terms.largest_clearing
}
