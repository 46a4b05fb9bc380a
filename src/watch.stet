// Follows one zone's pairs, for their lows and highs and for the excursions from each of its
// limits.
import ./excursions { Excursion, Grace, Sent, Tracker, past_grace, runs_in }
import ./limits { Rule }
import ./pairs { Pair }
import ./readings { Celsius, Humidity, Temperature }

must only panic explicitly

pub data Extremes {
  humidity_low: Humidity,
  humidity_high: Humidity,
  temperature_low: Temperature,
  temperature_high: Temperature,
  dew_margin_low: Celsius?,
}

pub type Watch {
  pub readonly extremes: Extremes? = none,  // It's none until a pair is used.
  pub readonly trackers: List<Tracker>,  // There's one for each of the zone's rules, in order.
  pub readonly sent: ProofOnly<List<Sent>> = proof_only([]),  // Every pair so far.
}
  claim every tracker in @trackers { tracker.sent == @sent }
  claim are_extremes_of(@extremes, @sent)

pub fn Watch.new(rules: [Rule], grace: Grace, reports_excursions: Bool) -> Watch {
  claim result.follows(rules, grace, reports_excursions) and result.sent.size == 0

  Watch { trackers: rules.map(rule => Tracker(rule, grace, reports_excursions)) }
}

// Takes the zone's next pair, which is none if it's unused.
pub fn Watch.add(edit self, frame: Int, pair: Pair?) {
  claim @sent == old @sent + [Sent { frame, pair }]
  claim if pair is none { @extremes == old @extremes }
  claim @trackers.size == (old @trackers).size
  claim every at, tracker in @trackers {
    was = (old @trackers)[at]
    tracker.stated_rule == was.stated_rule
      and tracker.grace == was.grace
      and tracker.reports_excursions == was.reports_excursions
  }

  @sent = proof_only(@sent + [Sent { frame, pair }])
  if pair is some(used) { @extremes = widened(@extremes, used) }
  for edit tracker in @trackers { tracker.add(frame, pair) }
}

fn widened(extremes: Extremes?, pair: Pair) -> Extremes {
  earlier = extremes else return Extremes {
    humidity_low: pair.humidity,
    humidity_high: pair.humidity,
    temperature_low: pair.temperature,
    temperature_high: pair.temperature,
    dew_margin_low: pair.dew_margin,
  }

  Extremes {
    humidity_low: min(earlier.humidity_low, pair.humidity),
    humidity_high: max(earlier.humidity_high, pair.humidity),
    temperature_low: min(earlier.temperature_low, pair.temperature),
    temperature_high: max(earlier.temperature_high, pair.temperature),
    dew_margin_low: match (earlier.dew_margin_low, pair.dew_margin) {
      (some(low), some(margin)) => min(low, margin)
      else => earlier.dew_margin_low else pair.dew_margin
    },
  }
}

// Returns none if the zone has no limit.
pub fn Watch.excursion_count(self) -> Int? {
  claim (result is none) == @trackers.is_empty()
  claim if result is some(count) {
    count == @trackers.sum(
      tracker => past_grace(runs_in(tracker.stated_rule, @sent), tracker.grace).size
    )
  }

  if @trackers.is_empty() { return none }
  var count = 0
  for tracker in @trackers {
    count = count.checked_add(tracker.count()) else panic("no capture has that many pairs")
  }

  count
}

// The sort is stable, so those that begin together stay in the order of the file's columns.
pub fn Watch.excursions(self) -> List<Excursion> {
  require @trackers.all(tracker => tracker.reports_excursions)

  var all = @trackers.flat_map(tracker => tracker.excursions())
  all.sort_by_int(excursion => excursion.first)
  all
}

pub spec fn Watch.follows(self, rules: [Rule], grace: Int, reports_excursions: Bool) -> Bool {
  @trackers.size == rules.size and every at, tracker in @trackers {
    tracker.stated_rule == rules[at]
      and tracker.grace == grace
      and tracker.reports_excursions == reports_excursions
  }
}

// Whether each low and high is some used pair's, and no used pair goes beyond it.
spec fn are_extremes_of(extremes: Extremes?, sent: [Sent]) -> Bool {
  found = extremes else return every one in sent { one.pair is none }
  (any one in sent { one.pair?.humidity == found.humidity_low })
    and (any one in sent { one.pair?.humidity == found.humidity_high })
    and (any one in sent { one.pair?.temperature == found.temperature_low })
    and (any one in sent { one.pair?.temperature == found.temperature_high })
    and (any one in sent { one.pair?.dew_margin == found.dew_margin_low })
    and every one in sent {
      if one.pair is some(pair) { is_inside(pair, found) }
    }
}

spec fn is_inside(pair: Pair, extremes: Extremes) -> Bool {
  extremes.humidity_low <= pair.humidity <= extremes.humidity_high
    and extremes.temperature_low <= pair.temperature <= extremes.temperature_high
    and if pair.dew_margin is some(margin) {
      extremes.dew_margin_low is some(low) and low <= margin
    }
}
