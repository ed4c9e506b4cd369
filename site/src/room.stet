// Whose move would make room for a year that's over the limit. These are only suggestions, and the
// server checks any move that comes of them.
//
// A clearing can have hundreds of stands, and each could try 50 years. Asking limit.stet about all
// of those would take minutes, so this finds each year's clearings once and works from them.
import ../../share/limit
import ../../share/plan { Plan, Stand, Terms, Year, leaves_open, years_ahead }

pub data Way { key stand_id: Int, from: Year, to: Year }

const most_ways = 3

// Up to three moves of one other cut, each of which would let the stand `id` be felled in `year`.
// The shortest comes first, and then the lowest stand number.
pub fn ways(plan: Plan, terms: Terms, this_year: Year, id: Int, year: Year) -> List<Way> {
  land = Land.of(limit.with_year(plan, id, year), terms)
  own = land.ids.find(id) else return []
  seasons = List.filled_by(years_ahead + terms.regrowth_years, i => land.in_year(this_year + i))

  // A move that doesn't help is likeliest to show that where the clearing is largest.
  over = seasons
    .filter(it => leaves_open(year, it.year, terms.regrowth_years) and not land.has_room(it, own))
    .sorted_by(it => -land.ares_with(it, own))
  worst = over.first() else return []

  var moves = List<(Int, Way)>()
  for at, stand in land.stands {
    from = stand.cut_to_come() else continue
    if at == own or worst.clearing_of[at] != worst.clearing_of[own] { continue }
    to = land.nearest_year(seasons, at, from) else continue
    moves.push((at, Way { stand_id: land.ids[at], from, to }))
  }

  // Where the other cut fits, it puts no clearing over the limit. So all that's left to ask is
  // whether the tried year fits without it.
  var found = List<Way>()
  for (at, way) in moves.sorted_by(((at, way)) => ((way.to - way.from).abs(), at)) {
    if over.all(season => land.has_room_without(season, own, at)) { found.push(way) }
    if found.size == most_ways { break }
  }

  found
}

// A plan whose stands go by their places in these lists, which are in the order of their numbers.
data Land { terms: Terms, ids: List<Int>, stands: List<Stand>, neighbors: List<List<Int>> }

fn Land.of(plan: Plan, terms: Terms) -> Land {
  ids = plan.in_order(plan.stands.keys())
  places = Map.of_pairs(List.filled_by(ids.size, at => (ids[at], at)))
  var neighbors = List.filled(ids.size, List<Int>())
  for (a, b) in plan.borders {
    neighbors[places[a]].push(places[b])
    neighbors[places[b]].push(places[a])
  }

  Land { terms, stands: ids.map(id => plan.stands[id]), ids, neighbors }
}

// One year's clearings. `clearing_of` gives each open stand's, as a place in `ares`.
data Season { year: Int, clearing_of: List<Int?>, ares: List<Int> }

fn Land.in_year(self, year: Int) -> Season {
  var left = @stands.map(stand => stand.is_open(year, @terms.regrowth_years))
  var season = Season { year, clearing_of: List.filled(left.size, none), ares: [] }
  for seed in 0..left.size {
    if not left[seed] { continue }
    joined = @take_clearing(edit left, seed)
    for at in joined { season.clearing_of[at] = season.ares.size }
    season.ares.push(@ares_of(joined))
  }

  season
}

// Returns the stands that are joined to `seed`, and takes them from the open ones that are `left`.
fn Land.take_clearing(self, edit left: List<Bool>, seed: Int) -> List<Int> {
  var joined: List<Int> = [seed], searched = 0
  left[seed] = false
  while searched < joined.size {
    for next in @neighbors[joined[searched]] {
      if left[next] { joined.push(next) }
      left[next] = false
    }

    searched += 1
  }

  joined
}

fn Land.ares_of(self, places: [Int]) -> Int { places.sum(at => @stands[at].area.units) }

// The clearing that the stand would be in, if it were open that year.
fn Land.ares_with(self, season: Season, at: Int) -> Int {
  if season.clearing_of[at] is some(clearing) { return season.ares[clearing] }
  var touched = List<Int>()
  for next in @neighbors[at] {
    if season.clearing_of[next] is some(it) and not touched.has(it) { touched.push(it) }
  }

  @stands[at].area.units + touched.sum(it => season.ares[it])
}

fn Land.has_room(self, season: Season, at: Int) -> Bool {
  @ares_with(season, at) <= @terms.largest_clearing.units
}

// The same for an open stand, once the stand `moved` has no planned cut.
fn Land.has_room_without(self, season: Season, at: Int, moved: Int) -> Bool {
  var left = season.clearing_of.map(it => it is not none)
  left[moved] = leaves_open(@stands[moved].felled, season.year, @terms.regrowth_years)
  @ares_of(@take_clearing(edit left, at)) <= @terms.largest_clearing.units
}

// The year that fits this stand and is nearest to `from`, or the later of two. `seasons` begin with
// this year.
fn Land.nearest_year(self, seasons: [Season], at: Int, from: Year) -> Year? {
  (regrowth, felled) = (@terms.regrowth_years, @stands[at].felled)
  has_room = seasons.map(season => @has_room(season, at))
  var fitting = List<Year>()
  for i in 0..years_ahead {
    year = Year.of(seasons[i].year) else break
    has_regrown = if felled is some(last) { year >= last + regrowth } else { true }
    if has_regrown and not has_room[i..i + regrowth].has(false) { fitting.push(year) }
  }

  fitting.min_by(year => ((year - from).abs(), -year))
}
