// A forest's stands, which of them touch, and when each is felled. Everyone in a forest is sent its
// whole Plan, so nothing in here can be a secret from them.
import time

pub const max_stands = 500

// An owner can choose this year, or one of the 49 after it.
pub const years_ahead = 50

pub type Hectares = Decimal(2)

// A form shows the message that follows each `where`.
pub type Area = Hectares where 0.01 <= it <= 1_000, "Enter an area from 0.01 to 1,000 hectares."
pub type Year = Int where 1900 <= it <= 9999, "Enter a year such as 2024."
pub type RegrowthYears = Int where 1 <= it <= 40, "Enter from 1 to 40 years."
pub type Meters = Int where -20_000 <= it <= 20_000, "The map ends 20,000 meters from its middle."

pub type StandNumber = Text
  where not it.is_blank() and it.char_count() <= 5, "Enter a number such as 12 or 12a."

// What the owners agree on.
pub data Terms { largest_clearing: Area, regrowth_years: RegrowthYears }

pub table Trees | label: Str {
  pine          | "Pine"
  spruce        | "Spruce"
  birch         | "Birch"
  mixed         | "Mixed"
}

// Where a stand's middle is on the sketch map.
pub data Spot { east: Meters, north: Meters }

// `felled` is a cut that has been made, and `planned` is the year that the owner has chosen.
pub data Stand {
  number: StandNumber,
  owner_id: Text,
  area: Area,
  trees: Trees,
  spot: Spot,
  felled: Year? = none,
  planned: Year? = none,
}

// Stands are by id. A border has the lower of its two ids first.
pub data Plan { stands: Map<Int, Stand> = Map(), borders: Set<(Int, Int)> = Set() }

// Whether a cut in `cut_year` leaves its stand open in `year`.
pub fn leaves_open(cut_year: Year?, year: Int, regrowth: RegrowthYears) -> Bool {
  claim result == (cut_year is some(cut) and 0 <= year - cut < regrowth)

  cut_year is some(cut) and cut <= year < cut + regrowth
}

pub fn Stand.is_open(self, year: Int, regrowth: RegrowthYears) -> Bool {
  claim result == (leaves_open(@felled, year, regrowth) or leaves_open(@planned, year, regrowth))

  [@felled, @planned].any(cut => leaves_open(cut, year, regrowth))
}

// The planned year, unless that cut is already recorded as made.
pub fn Stand.cut_to_come(self) -> Year? {
  if @planned == @felled { none } else { @planned }
}

// Whether it's planned for this year, and that cut isn't recorded as made. It may have been.
pub fn Stand.is_due(self, this_year: Year) -> Bool {
  @planned == this_year and (@felled else 0) < this_year
}

// Whether a change to a stand takes this year's cut from the plan, with no record that it was made.
// A sale does so by taking that record away too, whatever is planned.
pub fn drops_cut(was: Stand, now: Stand, this_year: Year) -> Bool {
  is_unplanned = was.planned == this_year and now.planned != this_year
  is_sold_felled = was.felled == this_year and now.owner_id != was.owner_id
  (is_unplanned or is_sold_felled) and (now.felled else 0) < this_year
}

pub fn Plan.is_open(self, id: Int, year: Int, regrowth: RegrowthYears) -> Bool {
  @stands.get(id) is some(stand) and stand.is_open(year, regrowth)
}

pub fn border(a: Int, b: Int) -> (Int, Int) { (min(a, b), max(a, b)) }

pub fn Plan.touch(self, a: Int, b: Int) -> Bool {
  claim result == (@borders.has((a, b)) and a <= b or @borders.has((b, a)) and b <= a)

  @borders.has(border(a, b))
}

pub proof fn touching_goes_both_ways(plan: Plan, a: Int, b: Int) {
  claim plan.touch(a, b) == plan.touch(b, a)
}

pub fn Plan.neighbors(self, id: Int) -> List<Int> {
  claim every other: Int {
    result.has(other) == (@stands.has(other) and @touch(id, other))
  }

  @stands.keys().filter(other => @touch(id, other))
}

// The ids in the order of their stands' numbers, where 9 comes before 9b and 10.
pub fn Plan.in_order(self, ids: [Int]) -> List<Int> {
  ids.sorted_by(id => number_order(@stands.get(id)?.number else ""))
}

pub fn Plan.numbers(self, ids: [Int]) -> List<Text> {
  @in_order(ids).filter_map(id => @stands.get(id)?.number)
}

fn number_order(number: Str) -> (Int, Text) {
  digits = number.first_bytes(number.bytes.find_where(c => not c.is_digit()) else number.size)
  (digits.to_int() else Int.max_value(), number)
}

// A stand's area in ares, which are hundredths of a hectare.
pub fn Plan.ares(self, id: Int) -> Int {
  claim if @stands.get(id) is some(stand) { Hectares.units(result) == stand.area }

  @stands.get(id)?.area.units else 0
}

pub fn Plan.area_of(self, ids: [Int]) -> Hectares { Hectares.units(ids.sum(id => @ares(id))) }

// A planned cut whose year has passed is taken to have been made.
pub fn Stand.as_of(self, this_year: Year) -> Stand {
  claim identical(result, Stand { ..self, felled: result.felled, planned: result.planned })

  // A year that hasn't passed stays as it is, and so does the last felling.
  claim if (@planned else this_year) >= this_year { identical(result, self) }

  // One that has passed is no longer a plan, and the last felling is the later of the two.
  claim if @planned is some(passed) and passed < this_year {
    result.planned is none
      and result.felled
        == (if @felled is some(felled) and felled > passed { felled } else { passed })
  }

  if @planned is some(year) and year < this_year {
    Stand { ..self, felled: max(year, @felled else year), planned: none }
  } else {
    self
  }
}

pub proof fn no_open_cut_is_forgotten(
  stand: Stand,
  this_year: Year,
  year: Int,
  regrowth: RegrowthYears,
) {
  require (stand.felled else this_year) <= this_year <= year
  claim stand.as_of(this_year).is_open(year, regrowth) == stand.is_open(year, regrowth)
}

pub fn Plan.as_of(self, this_year: Year) -> Plan {
  claim identical(result.borders, @borders)
  claim every id: Int {
    result.stands.get(id) == @stands.get(id).map(it => it.as_of(this_year))
  }

  var stands = Map<Int, Stand>()
  for id, stand in @stands { stands[id] = stand.as_of(this_year) }
  Plan { stands, borders: @borders }
}

// Finland is two hours ahead of UTC in winter, which is when the year changes.
pub fn year_in_finland(now: Moment) -> Year {
  claim new_year_ms(result) <= now.ms()
  claim now.ms() < new_year_ms(result + 1) or result == 9999  // The calendar ends there.

  Year.of(time.date(now + 2h).year) else panic("the clock is between 1900 and 9999")
}

// When the year begins in Finland, counted from the start of 1970 in UTC.
spec fn new_year_ms(year: Int) -> Int {
  leap_days = (year - 1) / 4 - (year - 1) / 100 + (year - 1) / 400 - 477  // 477 came before 1970.
  ((365 * (year - 1970) + leap_days) * 24 - 2) * 3_600_000
}
