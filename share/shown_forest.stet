// A forest as the people in it see it.
import ./plan { Plan }

pub data Owner { key id: Text, name: Text }

// What someone is in one forest. They may be both, and a stranger is neither.
pub data Standing { is_owner: Bool, is_surveyor: Bool }

pub data ShownForest {
  key id: Text,
  name: Text,
  surveyor_id: Text,
  surveyor: Text,
  owners: List<Owner>,
  my_id: Text,
  standing: Standing,
  plan: Plan,
}
