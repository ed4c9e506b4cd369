// Who may see and do what. Queries and mutations get their forests from these functions, and don't
// test the user themselves.
import calls
import server/backend { Tx, User }
import server/private_rows
import server/store
import /share/plan { year_in_finland }
import /share/shown_forest { Standing }
import ./forest { Forest }
import ./roles { Role }
import ./state { Entry, State }

// An admin can step in for any surveyor. A surveyor who is demoted loses their forests.
pub fn standing(saved: Forest, user_id: Str, rank: Int) -> Standing {
  Standing {
    is_owner: saved.owner_ids.has(user_id),
    is_surveyor: rank >= Role.admin.rank()
      or (rank >= Role.surveyor.rank() and saved.surveyor_id == user_id),
  }
}

// Returns none if there's no such forest, and also if the user is a stranger to it.
pub fn visible_forest(db: State, user_id: Str, rank: Int, id: Str) -> Forest? {
  claim if result is some(shown) {
    identical(db.stored(id), some(shown))
      and (shown.owner_ids.has(user_id)
        or (shown.surveyor_id == user_id and rank >= Role.surveyor.rank())
        or rank >= Role.admin.rank())
  }

  stored = try db.forests.get(id)
  saved = try stored.read(private_rows.read_as(id))
  Standing { is_owner, is_surveyor } = standing(saved, user_id, rank)
  if is_owner or is_surveyor { saved } else { none }
}

const no_such_forest = "There's no such forest, or you aren't in it."

pub fn forest_to_show(db: State, user: User, id: Str) -> Forest {
  claim before visible_forest(_, asker, rank, _) { asker == user.id and rank == user.role }

  visible_forest(db, user.id, user.role, id) else fail calls.not_found(no_such_forest)
}

// One page of a forest's logbook, newest first, with each entry's id.
pub fn logbook(
  db: State,
  user: User,
  id: Str,
  cursor: Str,
  size: Size,
) -> store.Page<(Text, Entry)> {
  claim if succeeds { visible_forest(db, user.id, user.role, id) is not none }

  _ = forest_to_show(db, user, id)
  reader = private_rows.read_as(id)
  db.logbook.all()
    .under(id)
    .reversed()
    .page(cursor, size, (key, stored) => { some((key.1, copy try stored.read(reader))) })
}

pub type Action =
  | survey
  | propose
  | agree
  | turn_down
  | leave_note
  | choose_year(stand_id: Int)
  | mark_made(stand_id: Int)
  | propose_move(stand_ids: List<Int>)
  | answer_move(move_id: Int)

// Why someone in a forest may not do `action` there, or none if they may.
fn refusal(saved: Forest, user_id: Str, rank: Int, action: Action) -> Str? {
  Standing { is_surveyor, is_owner } = standing(saved, user_id, rank)
  match action {
    :survey if not is_surveyor => "Only this forest's surveyor can do that."
    :agree if not is_owner => "Only the owners can agree to terms."
    :turn_down if not is_owner and saved.proposal?.proposer_id != user_id =>
      "Only an owner can turn down someone else's proposal."
    :choose_year(id) if saved.plan.stands.get(id) is some(stand) and stand.owner_id != user_id =>
      "Only a stand's owner can choose its year."
    :mark_made(id) if saved.plan.stands.get(id) is some(stand) and stand.owner_id != user_id =>
      "Only a stand's owner can mark its cut as made."
    :propose_move(ids) if not ids.any(id => saved.plan.stands.get(id)?.owner_id == user_id) =>
      "A joint move has to include a stand of your own."
    :answer_move(id) if saved.moves.get(id) is some(move) and not move.involves(user_id) =>
      "Only the owners of its stands can answer a joint move."
    else => none
  }
}

// Returns the forest as it is this year, if the user may do `action` there.
pub fn forest_to_change(db: State, tx: Tx, id: Str, action: Action) -> Forest {
  claim before visible_forest(_, asker, rank, _) { asker == tx.user_id and rank == tx.role }

  found = visible_forest(db, tx.user_id, tx.role, id) else fail calls.not_found(no_such_forest)
  saved = found.as_of(year_in_finland(tx.now))
  if refusal(saved, tx.user_id, tx.role, action) is some(reason) { fail calls.forbidden(reason) }
  saved
}

// For a mutation's claims: the forest as it is this year, if the caller is in it.
pub fn as_found(db: State, tx: Tx, id: Str) -> Forest? {
  (try visible_forest(db, tx.user_id, tx.role, id)).as_of(year_in_finland(tx.now))
}

// The forests that the user may see, by id.
pub fn forests_of(db: State, user: User) -> Map<Text, Forest> {
  claim before visible_forest(_, asker, rank, _) { asker == user.id and rank == user.role }

  ids = if user.role >= Role.admin.rank() {
    db.forests.all().keys()
  } else {
    db.forests.all_with_key(it => it.person, user.id).keys()
  }

  var found = Map<Text, Forest>()
  for id in ids {
    found[id] = visible_forest(db, user.id, user.role, id) else continue
  }

  found
}

// An admin does, and so does anyone if that person is in no forest.
pub fn surveys_all_forests_of(db: State, tx: Tx, person_id: Str) -> Bool {
  claim before visible_forest(_, asker, rank, _) { asker == tx.user_id and rank == tx.role }

  db.forests.all_with_key(it => it.person, person_id).keys().all(id => {
    visible_forest(db, tx.user_id, tx.role, id) is some(saved)
      and standing(saved, tx.user_id, tx.role).is_surveyor
  })
}

// Whether a forest can be handed over to this person.
pub fn can_survey(tx: Tx, user_id: Str) -> Bool {
  tx.members.get(user_id) is some(member)
    and member.role >= Role.surveyor.rank()
    and not member.disabled
}
