// Finds the runs of one zone's used pairs that break one limit.
import ./limits { Level, Limit, Rule }
import ./pairs { Pair }

must only panic explicitly

// An excursion of this many pairs or fewer is ignored.
pub type Grace = Int where it >= 0, "has to be a whole number from 0"

// `first` and `last` count from 1 through all of the zone's pairs, and `pairs` only the used ones.
pub data Excursion { limit: Limit, frame: Int, first: Int, last: Int, pairs: Int, worst: Level }

// Unless `keeps_list` is set it only counts the excursions, and so its memory doesn't grow.
pub type Tracker {
  pub readonly rule: Rule,
  pub readonly grace: Grace,
  pub readonly keeps_list: Bool,
  place: Int = 0,  // The latest pair's.
  open: Excursion? = none,
  ended_count: Int = 0,
  ended: List<Excursion> = [],
}

pub fn Tracker.new(rule: Rule, grace: Grace, keeps_list: Bool) -> Tracker {
  Tracker { rule, grace, keeps_list }
}

// Takes the zone's next pair, which is none if it's unused.
pub fn Tracker.add(edit self, frame: Int, pair: Pair?) {
  @place += 1
  used = pair else return
  level = breach(@rule, used) else return @end_excursion()
  if edit @open is some(excursion) {
    excursion.last = @place
    excursion.pairs += 1
    if is_beyond(@rule.limit, level, excursion.worst) { excursion.worst = level }
  } else {
    @open = Excursion {
      limit: @rule.limit,
      frame,
      first: @place,
      last: @place,
      pairs: 1,
      worst: level,
    }
  }
}

fn Tracker.end_excursion(edit self) {
  if @open_past_grace() is some(excursion) {
    @ended_count += 1
    if @keeps_list { @ended.push(excursion) }
  }

  @open = none
}

// The end of the capture ends an excursion too, so the open one is counted and listed.
pub fn Tracker.count(self) -> Int { @ended_count + Int(@open_past_grace() is not none) }

pub fn Tracker.list(self) -> List<Excursion> {
  require @keeps_list

  if @open_past_grace() is some(excursion) { @ended + [excursion] } else { @ended }
}

fn Tracker.open_past_grace(self) -> Excursion? {
  excursion = try @open
  if excursion.pairs > @grace { excursion } else { none }
}

// Returns the pair's value if it breaks the rule.
fn breach(rule: Rule, pair: Pair) -> Level? {
  level = try pair.level(rule.limit.measure)
  if is_beyond(rule.limit, level, rule.bound) { level } else { none }
}

fn is_beyond(limit: Limit, level: Level, mark: Level) -> Bool {
  if limit.is_minimum { level < mark } else { level > mark }
}
