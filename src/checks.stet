// Checks every zone against its limits, and gives each its verdict.
import ./air { Surface }
import ./excursions { Grace, Sent, breaks, runs_in }
import ./limits { Limits }
import ./pairs { used_pair }
import ./readings { humidity, temperature }
import ./watch { Watch }

must only panic explicitly

// What the operator asked for. With `reports_excursions`, each excursion is kept, to be printed in
// place of the zones' rows.
pub data Plan { limits: Limits, grace: Grace, reports_excursions: Bool }

pub table Verdict | word: Str | is_alarm: Bool {
  failed          | "fail"    | true
  no_data         | "no_data" | true
  partial         | "partial" | false
  passed          | "pass"    | false
}

pub type Checks {
  pub readonly plan: Plan,
  pub readonly watches: Map<u16, Watch>,  // Each zone that's named, or has an accepted frame.
  pub readonly problem_zones: Set<u16> = Set(),  // Each zone that a problem was listed under.
}
  claim every zone, zone_watch in @watches {
    zone_watch.follows(@plan.limits.rules_for(zone), @plan.grace, @plan.reports_excursions)
  }

pub fn Checks.new(take plan: Plan) -> Checks {
  claim identical(result.plan, plan) and result.problem_zones.is_empty()
  claim every zone: u16 {
    result.watches.has(zone) == plan.limits.named.has(zone) and result.sent_by(zone).size == 0
  }

  var watches = Map<u16, Watch>()
  for zone, _ in plan.limits.named { watches[zone] = plan.new_watch(zone) }
  Checks { plan, watches }
}

fn Plan.new_watch(self, zone: u16) -> Watch {
  Watch(@limits.rules_for(zone), @grace, @reports_excursions)
}

// Humidities and temperatures alternate in `readings`.
pub fn Checks.add_accepted(
  edit self,
  frame: Int,
  zone: u16,
  readings: [F32],
  cold_surface: Surface,
) {
  claim identical(@plan, old @plan) and @watches.has(zone)
  claim @sent_by(zone)
    == (old self).sent_by(zone) + sent_in(frame, readings, readings.size / 2, cold_surface)
  claim every other: u16 {
    other == zone or identical(@watches.get(other), (old @watches).get(other))
  }

  claim every other: u16 {
    @problem_zones.has(other)
      == ((old @problem_zones).has(other)
        or (other == zone and has_unused(readings, readings.size / 2)))
  }

  edit zone_watch = @watches.get_or_insert_by(zone, () => @plan.new_watch(zone))
  for at in 0..readings.size / 2 {
    pair = used_pair(readings[2 * at], readings[2 * at + 1], cold_surface)
    if pair is none { _ = @problem_zones.add(zone) }
    zone_watch.add(frame, pair)
  }
}

// The zone is none if the frame is too short to have one.
pub fn Checks.add_rejected(edit self, zone: u16?) {
  claim identical(@plan, old @plan) and identical(@watches, old @watches)
  claim every other: u16 {
    @problem_zones.has(other) == ((old @problem_zones).has(other) or zone == other)
  }

  if zone is some(number) { _ = @problem_zones.add(number) }
}

// Returns none for a zone with no row, or with no limit.
pub fn Checks.verdict(self, zone: u16) -> Verdict? {
  spec rules = @plan.limits.rules_for(zone)
  spec sent = @sent_by(zone)
  spec has_excursion = any rule in rules {
    any run in runs_in(rule, sent) { run.pairs > @plan.grace }
  }

  spec has_data = any one in sent { one.pair is not none }
  claim (result is none) == (not @watches.has(zone) or rules.is_empty())
  claim if result is some(verdict) {
    match verdict {
      :failed => has_excursion
      :no_data => not has_excursion and not has_data
      :partial => not has_excursion and has_data and @problem_zones.has(zone)
      :passed => not has_excursion and has_data and not @problem_zones.has(zone)
    }
  }

  zone_watch = try @watches.get(zone)
  if (try zone_watch.excursion_count()) > 0 { return :failed }
  if zone_watch.extremes is none { return :no_data }
  if @problem_zones.has(zone) { :partial } else { :passed }
}

pub fn Checks.has_verdict(self) -> Bool {
  claim result == any zone: u16 { @verdict(zone) is not none }

  @watches.any((zone, _) => @verdict(zone) is not none)
}

pub fn Checks.has_alarm(self) -> Bool {
  claim result == not @is_all_clear()

  not @has_verdict()
    or @watches.any((zone, _) => @verdict(zone) is some(verdict) and verdict.is_alarm)
}

// Whether at least one zone has a verdict, and none is `fail` or `no_data`.
pub spec fn Checks.is_all_clear(self) -> Bool {
  (any zone: u16 { @verdict(zone) is not none })
    and every zone: u16 { @verdict(zone) is not some(:failed | :no_data) }
}

// With no grace, no used pair of a zone that passes breaks any of its limits.
pub proof fn pass_hides_nothing(checks: Checks, zone: u16, rule: limits.Rule, at: Int) {
  require checks.plan.grace == 0 and checks.verdict(zone) == :passed
  require checks.plan.limits.rules_for(zone).has(rule) and 0 <= at < checks.sent_by(zone).size
  claim not breaks(rule, checks.sent_by(zone)[at])

  if checks.sent_by(zone)[at].pair is not none {
    excursions.pair_counts_once(rule, checks.sent_by(zone), at)
  }
}

// With no grace, a zone that passes any limit on its dew margin had no pair at its dew point.
pub proof fn pass_hides_no_dew(checks: Checks, zone: u16, rule: limits.Rule, at: Int) {
  require checks.plan.grace == 0 and checks.verdict(zone) == :passed
  require checks.plan.limits.rules_for(zone).has(rule) and rule.limit is :dew_margin_min
  require 0 <= at < checks.sent_by(zone).size
  claim if checks.sent_by(zone)[at].pair?.dew_margin is some(margin) { margin > 0 }

  pass_hides_nothing(checks, zone, rule, at)
}

pub spec fn Checks.sent_by(self, zone: u16) -> [Sent] {
  if @watches.get(zone) is some(found) { found.sent } else { [] }
}

// The first `count` pairs of a frame's readings.
pub spec fn sent_in(frame: Int, readings: [F32], count: Int, cold_surface: Surface) -> [Sent] {
  require 0 <= 2 * count <= readings.size
  decreases count

  if count == 0 { return [] }
  pair = used_pair(readings[2 * count - 2], readings[2 * count - 1], cold_surface)
  sent_in(frame, readings, count - 1, cold_surface) + [Sent { frame, pair }]
}

pub spec fn has_unused(readings: [F32], count: Int) -> Bool {
  require 0 <= 2 * count <= readings.size

  any at in 0..count {
    humidity(readings[2 * at]) is none or temperature(readings[2 * at + 1]) is none
  }
}
