// Checks every zone against its limits, and gives each its verdict.
import ./excursions { Grace }
import ./limits { Limits }
import ./pairs { used_pair }
import ./watch { Watch }

must only panic explicitly

// What the operator asked for. The list of excursions is only kept if it's going to be printed.
pub data Plan { limits: Limits, grace: Grace, keeps_list: Bool }

pub table Verdict | word: Str | is_alarm: Bool {
  failed          | "fail"    | true
  no_data         | "no_data" | true
  partial         | "partial" | false
  passed          | "pass"    | false
}

pub type Checks {
  pub readonly plan: Plan,
  pub readonly watches: Map<u16, Watch>,  // Each zone that's named, or has an accepted frame.
  pub readonly listed: Set<u16> = Set(),  // Each zone that a problem was listed under.
}

pub fn Checks.new(take plan: Plan) -> Checks {
  var watches = Map<u16, Watch>()
  for zone, _ in plan.limits.named { watches[zone] = plan.new_watch(zone) }
  Checks { plan, watches }
}

fn Plan.new_watch(self, zone: u16) -> Watch { Watch(@limits.rules_for(zone), @grace, @keeps_list) }

// Humidities and temperatures alternate in `readings`.
pub fn Checks.add_accepted(edit self, frame: Int, zone: u16, readings: [F32]) {
  edit zone_watch = @watches.get_or_insert_by(zone, () => @plan.new_watch(zone))
  for at in 0..readings.size / 2 {
    pair = used_pair(readings[2 * at], readings[2 * at + 1])
    if pair is none { _ = @listed.add(zone) }
    zone_watch.add(frame, pair)
  }
}

// The zone is none if the frame is too short to have one.
pub fn Checks.add_rejected(edit self, zone: u16?) {
  if zone is some(number) { _ = @listed.add(number) }
}

// Returns none for a zone with no row, or with no limit.
pub fn Checks.verdict(self, zone: u16) -> Verdict? {
  zone_watch = try @watches.get(zone)
  if (try zone_watch.excursion_count()) > 0 { return :failed }
  if zone_watch.extremes is none { return :no_data }
  if @listed.has(zone) { :partial } else { :passed }
}

pub fn Checks.has_alarm(self) -> Bool {
  @watches.any((zone, _) => @verdict(zone) is some(verdict) and verdict.is_alarm)
}
