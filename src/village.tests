// The people that most scenes start with.
import server/scenarios { TestClient }
import /share/shown_forest { ShownForest }
import ./account { email_of, joined }
import ./forests
import ./owners
import ./people { invited }

// Sanna surveys the forest `id`, and Aino and Eero are its owners.
pub data Village {
  id: Text,
  sanna: TestClient,
  aino: TestClient,
  eero: TestClient,
  aino_id: Text,
  eero_id: Text,
}

pub fn village() -> Village {
  (sanna, _) = invited("Sanna", :surveyor)
  id = sanna.send(Server.forests.start("Kuusiharju"))
  (aino, eero) = (new_owner(sanna, id, "Aino"), new_owner(sanna, id, "Eero"))
  listed = sanna.send(Server.forests.one(id)).owners
  Village { id, sanna, aino, eero, aino_id: listed[0].id, eero_id: listed[1].id }
}

pub fn new_owner(surveyor: TestClient, forest_id: Str, name: Str) -> TestClient {
  owner = joined(name)
  _ = surveyor.send(Server.owners.add(forest_id, name, email_of(name)))
  owner
}

pub fn Village.forest(self) -> ShownForest { @sanna.send(Server.forests.one(@id)) }
