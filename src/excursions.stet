// Finds the runs of one zone's used pairs that break one limit.
part proofs/excursions

import half { F16 }
import ./air { Surface }
import ./limits { Level, Limit, Rule }
import ./pairs { Pair, used_pair }
import ./readings

must only panic explicitly

// An excursion of this many pairs or fewer is ignored.
pub type Grace = Int where it >= 0, "has to be a whole number from 0"

// `first` and `last` count from 1 through all of the zone's pairs, and `pairs` only the used ones.
pub data Excursion { limit: Limit, frame: Int, first: Int, last: Int, pairs: Int, worst: Level }

// Unless `reports_excursions` is set it only counts them, and so its memory doesn't grow.
pub type Tracker {
  // The claims say what an excursion is by the rule as the limits file states it.
  pub readonly stated_rule: ProofOnly<Rule>,

  // The code compares pairs with this one. A temperature's bound is moved out here to let in its
  // nearest half float, so that needn't be worked out again for each pair.
  applied_rule: Rule,

  pub readonly grace: Grace,
  pub readonly reports_excursions: Bool,
  pub readonly sent: ProofOnly<List<Sent>> = proof_only([]),  // Every pair so far.
  place: Int = 0,                                             // The latest pair's.
  open: Excursion? = none,
  ended_count: Int = 0,
  ended: List<Excursion> = [],
}
  claim @applied_rule == as_applied(@stated_rule)
  claim @place == @sent.size and 0 <= @ended_count <= @place - Int(@open is not none)
  claim @open.map(excursion => run_of(excursion)) == open_run(@stated_rule, @sent)
  claim @ended_count == past_grace(ended_runs(@stated_rule, @sent), @grace).size
  claim if @reports_excursions {
    runs_of(@ended) == past_grace(ended_runs(@stated_rule, @sent), @grace)
  } else {
    @ended.is_empty()
  }

pub fn Tracker.new(rule: Rule, grace: Grace, reports_excursions: Bool) -> Tracker {
  Tracker {
    stated_rule: proof_only(rule),
    applied_rule: as_applied(rule),
    grace,
    reports_excursions,
  }
}

// A sensor that's exactly at a temperature limit sends the nearest half float. If that rounds to
// beyond the limit, the bound moves out to it. No other half float rounds to between the two.
fn as_applied(rule: Rule) -> Rule {
  if rule.limit.measure is not :temperature { return rule }
  reading = F16.from_f64(F64(rule.bound)).to_f32()
  nearest = Level.units((readings.temperature(reading) else return rule).units)
  if is_beyond(rule.limit, nearest, rule.bound) { Rule { ..rule, bound: nearest } } else { rule }
}

// Takes the zone's next pair, which is none if it's unused.
pub fn Tracker.add(edit self, frame: Int, pair: Pair?) {
  claim @sent == old @sent + [Sent { frame, pair }]
  claim @stated_rule == old @stated_rule
    and @grace == old @grace
    and @reports_excursions == old @reports_excursions

  @sent = proof_only(@sent + [Sent { frame, pair }])
  @place += 1
  used = pair else return
  level = breach(@applied_rule, used) else {
    if outlasting(@open, @grace) is some(excursion) {
      @ended_count += 1
      if @reports_excursions { @ended.push(excursion) }
    }

    @open = none
    return
  }

  if edit @open is some(excursion) {
    excursion.last = @place
    excursion.pairs += 1
    if is_beyond(@applied_rule.limit, level, excursion.worst) { excursion.worst = level }
  } else {
    @open = Excursion {
      limit: @applied_rule.limit,
      frame,
      first: @place,
      last: @place,
      pairs: 1,
      worst: level,
    }
  }
}

// The end of the capture ends an excursion too, so the open one is counted and reported.
pub fn Tracker.count(self) -> Int {
  claim result == past_grace(runs_in(@stated_rule, @sent), @grace).size

  @ended_count + Int(outlasting(@open, @grace) is not none)
}

pub fn Tracker.excursions(self) -> List<Excursion> {
  require @reports_excursions
  claim runs_of(result) == past_grace(runs_in(@stated_rule, @sent), @grace)

  if outlasting(@open, @grace) is some(excursion) { @ended + [excursion] } else { @ended }
}

fn outlasting(open: Excursion?, grace: Grace) -> Excursion? {
  excursion = try open
  if excursion.pairs > grace { excursion } else { none }
}

// Returns the pair's value if it breaks the rule.
fn breach(rule: Rule, pair: Pair) -> Level? {
  level = try pair.level(rule.limit.measure)
  if is_beyond(rule.limit, level, rule.bound) { level } else { none }
}

fn is_beyond(limit: Limit, level: Level, mark: Level) -> Bool {
  if limit.is_minimum { level < mark } else { level > mark }
}

// The rest is for claims. It says what the excursions are, given all of a zone's pairs.

// One of a zone's pairs, as `add` gets it. `sent` is always all of a zone's pairs so far, in order.
pub spec data Sent { frame: Int, pair: Pair? }

// An Excursion, with its worst value in hundredths.
pub spec data Run { limit: Limit, frame: Int, first: Int, last: Int, pairs: Int, worst: Int }

pub spec fn run_of(excursion: Excursion) -> Run {
  Run {
    limit: excursion.limit,
    frame: excursion.frame,
    first: excursion.first,
    last: excursion.last,
    pairs: excursion.pairs,
    worst: excursion.worst.units,
  }
}

pub spec fn runs_of(excursions: [Excursion]) -> [Run] {
  excursions.map(excursion => run_of(excursion))
}

pub spec fn past_grace(runs: [Run], grace: Int) -> [Run] { runs.filter(run => run.pairs > grace) }

pub spec fn runs_in(rule: Rule, sent: [Sent]) -> [Run] {
  if open_run(rule, sent) is some(run) {
    ended_runs(rule, sent) + [run]
  } else {
    ended_runs(rule, sent)
  }
}

spec fn ended_runs(rule: Rule, sent: [Sent]) -> [Run] {
  last = sent.last() else return []
  before = sent[..sent.size - 1]
  if is_within(rule, last) and open_run(rule, before) is some(run) {
    return ended_runs(rule, before) + [run]
  }

  ended_runs(rule, before)
}

spec fn open_run(rule: Rule, sent: [Sent]) -> Run? {
  last = sent.last() else return none
  earlier = open_run(rule, sent[..sent.size - 1])
  if last.pair is none { return earlier }
  if not breaks(rule, last) { return none }
  value = value_for(rule.limit, last) else return none
  run = earlier else return Run {
    limit: rule.limit,
    frame: last.frame,
    first: sent.size,
    last: sent.size,
    pairs: 1,
    worst: value,
  }

  worst = if is_worse(rule.limit, value, run.worst) { value } else { run.worst }
  Run { ..run, last: sent.size, pairs: run.pairs + 1, worst }
}

// An unused pair neither breaks a limit nor is within it.
pub spec fn breaks(rule: Rule, one: Sent) -> Bool {
  value_for(rule.limit, one) is some(value)
    and is_worse(rule.limit, value, rule.bound.units)
    and if nearest_half(rule) is some(nearest) { is_worse(rule.limit, value, nearest) }
}

// What the half float nearest to a temperature limit rounds to, in hundredths.
spec fn nearest_half(rule: Rule) -> Int? {
  if rule.limit is not :temperature_min | :temperature_max { return none }
  readings.temperature(F16.from_f64(F64(rule.bound)).to_f32())?.units
}

spec fn is_within(rule: Rule, one: Sent) -> Bool { one.pair is not none and not breaks(rule, one) }

spec fn value_for(limit: Limit, one: Sent) -> Int? {
  pair = try one.pair
  match limit {
    :humidity_min | :humidity_max => 10 * pair.humidity.units
    :temperature_min | :temperature_max => pair.temperature.units
    :dew_margin_min => (try pair.dew_margin).units
  }
}

spec fn is_worse(limit: Limit, value: Int, other: Int) -> Bool {
  if limit is :humidity_max | :temperature_max { value > other } else { value < other }
}

// Whether a run's figures come from just the used pairs that it spans, which all break the rule.
spec fn is_true_to(rule: Rule, sent: [Sent], run: Run) -> Bool {
  run.limit == rule.limit
    and 1 <= run.first <= run.last <= sent.size
    and breaks(rule, sent[run.first - 1])
    and breaks(rule, sent[run.last - 1])
    and run.frame == sent[run.first - 1].frame
    and run.pairs == sent[run.first - 1..run.last].count(one => one.pair is not none)
    and run.pairs >= 1
    and (every at in run.first - 1..run.last { not is_within(rule, sent[at]) })
    and (any at in run.first - 1..run.last { value_for(rule.limit, sent[at]) == run.worst })
    and every at in run.first - 1..run.last {
      if value_for(rule.limit, sent[at]) is some(value) {
        not is_worse(rule.limit, value, run.worst)
      }
    }
}

pub proof fn runs_are_true(rule: Rule, sent: [Sent]) {
  claim every run in runs_in(rule, sent) { is_true_to(rule, sent, run) }

  open_run_is_true(rule, sent)
}

// A sensor that's exactly at a temperature limit sends the nearest half float, which is within it.
pub proof fn nearest_half_is_within(rule: Rule, frame: Int, humidity: F32, cold_surface: Surface) {
  require rule.limit is :temperature_min | :temperature_max

  spec temperature = F16.from_f64(F64(rule.bound)).to_f32()
  claim not breaks(rule, Sent { frame, pair: used_pair(humidity, temperature, cold_surface) })
}

// With no grace, a used pair is in exactly one excursion if it breaks the rule, and else in none.
pub proof fn pair_counts_once(rule: Rule, sent: [Sent], at: Int) {
  require 0 <= at < sent.size and sent[at].pair is not none
  claim past_grace(runs_in(rule, sent), 0).count(run => run.first <= at + 1 <= run.last)
    == Int(breaks(rule, sent[at]))

  spanned_once(rule, sent, at)
}
