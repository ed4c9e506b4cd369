// The people that most scenes start with, and what they can see and do.
import calls { Edit, ExportCall, Seen }
import time
import server/scenarios { TestClient, move_clock }
import /share/joint { shifts_of }
import /share/plan { Area, Spot, Stand, Terms, Year }
import /share/splitting { NewPart, Sides, Whole }
import /share/survey { Survey }
import /share/shown_forest { ShownForest }
import ./account { email_of, joined, signed_in }
import ./agreement
import ./forests { ForestName }
import ./logbook
import ./moves
import ./owners
import ./people { invited }
import ./stands
import ./years

// Sanna surveys the forest `id`, and Aino, Eero and Liisa are its owners.
pub data Village {
  id: Text,
  sanna: TestClient,
  aino: TestClient,
  eero: TestClient,
  liisa: TestClient,
  aino_id: Text,
  eero_id: Text,
  liisa_id: Text,
}

pub fn village() -> Village {
  village_of(invited("Sanna", :surveyor).0, "Kuusiharju", ["Aino", "Eero", "Liisa"])
}

// For a second forest on one server, where other people play the same parts.
pub fn village_of(sanna: TestClient, name: ForestName, owner_names: [Str]) -> Village {
  id = sanna.send(Server.forests.start(name))
  [aino, eero, liisa] = owner_names.map(it => new_owner(sanna, id, it)) else panic("it takes three")
  ids = sanna.send(Server.forests.one(id)).owners.map(it => it.id)
  Village { id, sanna, aino, eero, liisa, aino_id: ids[0], eero_id: ids[1], liisa_id: ids[2] }
}

pub fn new_owner(surveyor: TestClient, forest_id: Str, name: Str) -> TestClient {
  owner = joined(name)
  _ = surveyor.send(Server.owners.add(forest_id, name, email_of(name)))
  owner
}

pub fn Village.forest(self) -> ShownForest { @sanna.send(Server.forests.one(@id)) }

pub fn Village.stand(self, id: Int) -> Stand { @forest().plan.stands[id] }

pub fn Village.survey(self, id: Int) -> Survey { survey.of(@forest().plan, id) else never }

// Each stand's planned year, or 0 if it has none.
pub fn Village.planned_years(self) -> List<Int> {
  @forest().plan.stands.map((_, stand) => Int(stand.planned else 0))
}

// The newest entries first, each after its author's name.
pub fn Village.logbook(self) -> List<Text> {
  @eero.send(Server.logbook.list(@id, none)).entries.map(it => "{it.author} {it.text}")
}

// Nobody's session lasts for months, so they all sign in again.
pub fn Village.skip(edit self, span: Duration) {
  move_clock(span)
  (@sanna, @aino) = (signed_in("Sanna"), signed_in("Aino"))
  (@eero, @liisa) = (signed_in("Eero"), signed_in("Liisa"))
}

// 2028 then begins in Finland in a minute.
pub fn Village.go_to_new_years_eve(edit self) {
  @skip((time.parse("2027-12-31T21:59:00Z") else never) - Clock.now())
  expect @forest().this_year == 2027
}

// Records a stand to the east of the others, numbered from 1, and returns its id.
pub fn Village.add_stand(self, owner_id: Str, area: Area, neighbors: List<Int> = []) -> Int {
  count = @forest().plan.stands.size
  spot = Spot { east: 140 * count, north: 0 }
  @sanna.send(Server.stands.add(@id, Survey {
    number: "{count + 1}",
    owner_id,
    area,
    spot,
    neighbors,
  }))
}

pub fn Village.correct(self, id: Int, unmade_cut: Year? = none, make_edit: fn(edit Survey)) {
  seen = @survey(id)
  var typed = copy seen
  make_edit(edit typed)
  _ = @sanna.send(Server.stands.correct(@id, id, Edit.of(seen, typed), unmade_cut: unmade_cut))
}

// Aino proposes these terms and Liisa agrees, so Eero's is the last answer.
pub fn Village.put_to_eero(self, terms: Terms) {
  @aino.send(Server.agreement.propose(@id, terms))
  @liisa.send(Server.agreement.agree(@id, Seen.of(terms)))
}

pub fn Village.agree_on(self, terms: Terms) {
  @put_to_eero(terms)
  @eero.send(Server.agreement.agree(@id, Seen.of(terms)))
}

// These give the call that a page would make if it showed the stand as it is now.
pub fn Village.choosing(self, id: Int, year: Year, unmade_cut: Year? = none) -> ExportCall<()> {
  Server.years.choose(@id, id, Seen.of(@stand(id)), year, unmade_cut)
}

pub fn Village.withdrawing(self, id: Int, unmade_cut: Year? = none) -> ExportCall<()> {
  Server.years.withdraw(@id, id, Seen.of(@stand(id)), unmade_cut)
}

pub fn Village.marking(self, id: Int) -> ExportCall<()> {
  Server.years.mark_made(@id, id, Seen.of(@stand(id)))
}

pub fn Village.splitting(
  self,
  id: Int,
  part: NewPart,
  sides: Sides,
  unmade_cut: Year? = none,
) -> ExportCall<Int> {
  seen = Seen.of(Whole.of(@forest().plan, id) else never)
  Server.stands.split(@id, id, seen, sides, part, unmade_cut)
}

// `years` has each stand's id and its new year.
pub fn Village.proposing(self, years: [(Int, Int)], unmade_cut: Year? = none) -> ExportCall<Int> {
  current = @forest().plan
  areas = Map.of(years, ((id, _)) => (id, current.stands[id].area))
  Server.moves.propose(@id, shifts_of(current, years), areas, unmade_cut)
}

pub fn Village.agreeing(self, move_id: Int, unmade_cut: Year? = none) -> ExportCall<()> {
  Server.moves.agree(@id, move_id, unmade_cut)
}

pub fn Village.declining(self, move_id: Int) -> ExportCall<()> {
  Server.moves.turn_down(@id, move_id)
}
