// Showing a forest, and what its surveyor does to it as a whole.
import calls { Edit }
import server/backend { Now, Request, Staff, Tx, User }
import server/private_rows { Private }
import /share/plan { year_in_finland }
import /share/shown_forest { Owner, ShownForest }
import ./access
import ./account
import ./entries
import ./forest { Forest }
import ./state { database, State }

pub type ForestName = forest.ForestName

// A query that takes `db` can't read the accounts, so these two read the store themselves.
export query mine(request: Request, user: User, now: Now) -> List<ShownForest> {
  found = database.read(request, db => {
    access.forests_of(db, user).map((id, saved) => shown(db, user, now, id, saved))
  })

  found.map(it => with_emails(it))
}

export query one(request: Request, user: User, now: Now, id: Text) -> ShownForest {
  with_emails(
    database.read(request, db => shown(db, user, now, id, access.forest_to_show(db, user, id)))
  )
}

fn with_emails(take found: ShownForest) -> ShownForest {
  ids = found.owners.map(owner => owner.id) + [found.surveyor_id]
  found.emails = Map.of(ids, id => (id, account.address_of(id)))
  found
}

fn shown(db: State, user: User, now: Moment, id: Str, saved: Forest) -> ShownForest {
  this_year = year_in_finland(now)
  Forest { plan, moves, .. } = saved.as_of(this_year)
  ShownForest {
    id,
    name: saved.name,
    surveyor_id: saved.surveyor_id,
    surveyor: account.name_of(db, saved.surveyor_id),
    owners: owners_of(db, saved),
    my_id: user.id,
    standing: access.standing(saved, user.id, user.role),
    this_year,
    plan,
    terms: saved.terms,
    proposal: saved.proposal,
    moves,
  }
}

pub fn owners_of(db: State, saved: Forest) -> List<Owner> {
  saved.owner_ids.map(id => Owner { id, name: account.name_of(db, id) })
}

// Returns the new forest's id.
export mutation start(_: Staff, edit db: State, edit tx: Tx, name: ForestName) -> Text {
  id = tx.new_id()
  db.forests.insert(id, Private(id, Forest { name, surveyor_id: tx.user_id }))
  db.write_in_logbook(edit tx, id, entries.started_forest)
  id
}

export mutation rename(
  _: Staff,
  edit db: State,
  edit tx: Tx,
  id: Text,
  name: Edit<ForestName>,
) -> ForestName {
  var saved = access.forest_to_change(db, tx, id, :survey)
  new_name = name.over(saved.name)
  if new_name != saved.name {
    saved.name = new_name
    db.save_forest(edit tx, id, saved, entries.renamed_forest(new_name))
  }

  new_name
}

export mutation hand_over(_: Staff, edit db: State, edit tx: Tx, id: Text, surveyor_id: Text) {
  var saved = access.forest_to_change(db, tx, id, :survey)
  if not access.can_survey(tx, surveyor_id) {
    fail calls.invalid("Choose someone who is a surveyor.", field: "surveyor_id")
  }

  saved.surveyor_id = surveyor_id
  email = tx.members.get(surveyor_id)?.name else panic("a surveyor has an account")
  entry = entries.handed_over(account.name_of(db, surveyor_id), email)
  db.save_forest(edit tx, id, saved, entry)
}

export mutation delete(_: Staff, edit db: State, edit tx: Tx, id: Text) {
  if not access.forest_to_change(db, tx, id, :survey).owner_ids.is_empty() {
    fail calls.invalid("This forest still has owners, so it can't be deleted.")
  }

  db.forests.remove(id)
  for key in db.logbook.all().under(id).keys() { db.logbook.remove(key) }
}
