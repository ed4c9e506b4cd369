// Who may see and do what. Queries and mutations get their forests from these functions, and don't
// test the user themselves.
import server/backend { User }
import server/private_rows
import ./forest { Forest }
import ./roles { Role }
import ./state { State }

// What someone is in one forest. They may be both, and a stranger is neither.
pub data Standing { is_owner: Bool, is_surveyor: Bool }

// An admin can step in for any surveyor. A surveyor who is demoted loses their forests.
pub fn standing(saved: Forest, user_id: Str, rank: Int) -> Standing {
  Standing {
    is_owner: saved.owner_ids.has(user_id),
    is_surveyor: rank >= Role.admin.rank()
      or (rank >= Role.surveyor.rank() and saved.surveyor_id == user_id),
  }
}

// Returns none if there's no such forest, and also if the user is a stranger to it.
pub fn visible_forest(db: State, user_id: Str, rank: Int, id: Str) -> Forest? {
  claim if result is some(shown) {
    shown.owner_ids.has(user_id) or shown.surveyor_id == user_id or rank >= Role.admin.rank()
  }

  stored = try db.forests.get(id)
  saved = try stored.read(private_rows.read_as(id))
  Standing { is_owner, is_surveyor } = standing(saved, user_id, rank)
  if is_owner or is_surveyor { saved } else { none }
}

// The forests that the user may see, by id.
pub fn forests_of(db: State, user: User) -> Map<Text, Forest> {
  ids = if user.role >= Role.admin.rank() {
    db.forests.all().keys()
  } else {
    db.forests.all_with_key(it => it.person, user.id).keys()
  }

  var found = Map<Text, Forest>()
  for id in ids {
    found[id] = visible_forest(db, user.id, user.role, id) else continue
  }

  found
}
