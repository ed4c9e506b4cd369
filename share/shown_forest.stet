// A forest as the people in it see it.
import ./plan { Plan, Terms, Year }

pub data Owner { key id: Text, name: Text }

// What someone is in one forest. They may be both, and a stranger is neither.
pub data Standing { is_owner: Bool, is_surveyor: Bool }

// Terms that are waiting for every owner to agree.
pub data Proposal { terms: Terms, proposer_id: Text, agreed_ids: List<Text> = [] }

pub data ShownForest {
  key id: Text,
  name: Text,
  surveyor_id: Text,
  surveyor: Text,
  owners: List<Owner>,
  my_id: Text,
  standing: Standing,
  this_year: Year,
  plan: Plan,
  terms: Terms?,
  proposal: Proposal?,
}
