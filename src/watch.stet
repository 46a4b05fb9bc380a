// Follows one zone's pairs, for their lows and highs and for the excursions from each of its
// limits.
import ./excursions { Excursion, Grace, Tracker }
import ./limits { Rule }
import ./pairs { Pair }
import ./readings { Celsius, Humidity, Temperature }

must only panic explicitly

pub data Extremes {
  humidity_low: Humidity,
  humidity_high: Humidity,
  temperature_low: Temperature,
  temperature_high: Temperature,
  dew_margin_low: Celsius?,
}

pub type Watch {
  pub readonly extremes: Extremes? = none,  // It's none until a pair is used.
  pub readonly trackers: List<Tracker>,     // There's one for each of the zone's rules, in order.
}

pub fn Watch.new(rules: [Rule], grace: Grace, keeps_list: Bool) -> Watch {
  Watch { trackers: rules.map(rule => Tracker(rule, grace, keeps_list)) }
}

// Takes the zone's next pair, which is none if it's unused.
pub fn Watch.add(edit self, frame: Int, pair: Pair?) {
  if pair is some(used) { @extremes = widened(@extremes, used) }
  for edit tracker in @trackers { tracker.add(frame, pair) }
}

fn widened(extremes: Extremes?, pair: Pair) -> Extremes {
  earlier = extremes else return Extremes {
    humidity_low: pair.humidity,
    humidity_high: pair.humidity,
    temperature_low: pair.temperature,
    temperature_high: pair.temperature,
    dew_margin_low: pair.dew_margin,
  }

  Extremes {
    humidity_low: min(earlier.humidity_low, pair.humidity),
    humidity_high: max(earlier.humidity_high, pair.humidity),
    temperature_low: min(earlier.temperature_low, pair.temperature),
    temperature_high: max(earlier.temperature_high, pair.temperature),
    dew_margin_low: match (earlier.dew_margin_low, pair.dew_margin) {
      (some(low), some(margin)) => min(low, margin)
      else => earlier.dew_margin_low else pair.dew_margin
    },
  }
}

// Returns none if the zone has no limit.
pub fn Watch.excursion_count(self) -> Int? {
  if @trackers.is_empty() { return none }
  @trackers.sum(tracker => tracker.count())
}

// The sort is stable, so those that begin together stay in the order of the file's columns.
pub fn Watch.excursions(self) -> List<Excursion> {
  var all = @trackers.flat_map(tracker => tracker.list())
  all.sort_by_int(excursion => excursion.first)
  all
}
