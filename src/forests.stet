// Starting a forest, and listing someone's forests.
import server/backend { Staff, Tx, User }
import server/private_rows { Private }
import ./access
import ./account
import ./forest { Forest }
import ./state { State }

pub type ForestName = forest.ForestName

pub data ListedForest { key id: Text, name: Text, surveyor: Text }

export query mine(user: User, db: State) -> List<ListedForest> {
  access.forests_of(db, user).map((id, saved) => ListedForest {
    id,
    name: saved.name,
    surveyor: account.name_of(db, saved.surveyor_id),
  })
}

// Returns the new forest's id.
export mutation start(_: Staff, edit db: State, edit tx: Tx, name: ForestName) -> Text {
  id = tx.new_id()
  db.forests.insert(id, Private(id, Forest { name, surveyor_id: tx.user_id }))
  id
}
