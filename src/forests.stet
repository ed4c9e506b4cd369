// Starting a forest, and showing one.
import server/backend { Staff, Tx, User }
import server/private_rows { Private }
import /share/shown_forest { Owner, ShownForest }
import ./access
import ./account
import ./forest { Forest }
import ./state { State }

pub type ForestName = forest.ForestName

export query mine(user: User, db: State) -> List<ShownForest> {
  access.forests_of(db, user).map((id, saved) => shown(db, user, id, saved))
}

export query one(user: User, db: State, id: Text) -> ShownForest {
  shown(db, user, id, access.forest_to_show(db, user, id))
}

fn shown(db: State, user: User, id: Str, saved: Forest) -> ShownForest {
  ShownForest {
    id,
    name: saved.name,
    surveyor_id: saved.surveyor_id,
    surveyor: account.name_of(db, saved.surveyor_id),
    owners: saved.owner_ids.map(owner_id => Owner {
      id: owner_id,
      name: account.name_of(db, owner_id),
    }),
    my_id: user.id,
    standing: access.standing(saved, user.id, user.role),
    plan: saved.plan,
    terms: saved.terms,
    proposal: saved.proposal,
  }
}

// Returns the new forest's id.
export mutation start(_: Staff, edit db: State, edit tx: Tx, name: ForestName) -> Text {
  id = tx.new_id()
  db.forests.insert(id, Private(id, Forest { name, surveyor_id: tx.user_id }))
  id
}
