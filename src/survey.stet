// Goes through a capture's frames. It keeps each zone's totals, and lists what it can't use.
import ./air { Surface }
import ./checks { Checks, Plan, has_unused, sent_in }
import ./excursions { Sent }
import ./frames { Frame, Rejection }
import ./pairs { classify }
import ./readings { humidity, temperature }
import ./slip { Cut, Flaw }
import ./totals { Sums, Totals, with_pairs }

must only panic explicitly

pub type Fault =
  | flawed(Flaw)
  | rejected(Rejection)
  | bad_humidity(pair: Int, value: F32)
  | bad_temperature(pair: Int, value: F32)

// Frames are numbered from 1, as are a frame's pairs. The zone is none if the frame is too short to
// have one.
pub data Problem { frame: Int, zone: u16?, fault: Fault }

pub type Survey {
  pub readonly cold_surface: Surface,  // For every dew point, in a row or in a dew margin.
  pub readonly zones: Map<u16, Totals> = Map(),
  pub readonly checks: Checks? = none,  // It's none if no limits were given.
  pub readonly frame_count: Int = 0,
  pub readonly seen: ProofOnly<List<Cut>> = proof_only([]),  // Every frame so far.
  readings: List<F32> = [],                                  // Scratch space.
}
  claim @frame_count == @seen.size
  claim are_totals_of(@zones, @seen)
  claim if @checks is some(checks) { are_checks_of(checks, @seen, @cold_surface) }

pub fn Survey.new(cold_surface: Surface, plan: Plan? = none) -> Survey {
  claim result.cold_surface == cold_surface and (result.checks is none) == (plan is none)

  Survey { cold_surface, checks: plan.map(given => Checks(given)) }
}

pub fn Survey.add_frame(edit self, bytes: [u8], flaw: Flaw?, edit problems: List<Problem>) {
  claim @frame_count == old @frame_count + 1 and @seen == old @seen + [Cut { bytes, flaw }]
  claim @cold_surface == old @cold_surface

  // The totals, the list of problems and the checks each gain just what this frame calls for.
  claim are_totals_after(@zones, old @zones, bytes, flaw)
  claim identical(entries(problems), entries(old problems) + entries_for(@frame_count, bytes, flaw))
  claim are_checks_after(@checks, old @checks, bytes, problems.size > (old problems).size)

  @frame_count += 1
  @seen = proof_only(@seen + [Cut { bytes, flaw }])
  frame = accept(bytes, flaw) catch fault {
    zone = bytes.le16(0)
    problems.push(Problem { frame: @frame_count, zone, fault })
    if edit @checks is some(checks) { checks.add_rejected(zone) }
    return
  }

  frames.decode(frame.payload, edit @readings)
  edit zone_totals = @zones.get_or_insert(frame.zone, Totals())
  add_pairs(@readings, @frame_count, frame.zone, edit zone_totals, edit problems)
  if edit @checks is some(checks) {
    checks.add_accepted(@frame_count, frame.zone, @readings, @cold_surface)
  }
}

fn accept(bytes: [u8], flaw: Flaw?) -> Frame fails Fault {
  if flaw is some(found) { fail :flawed(found) }
  frames.parse(bytes) catch rejection { fail :rejected(rejection) }
}

fn add_pairs(
  readings: [F32],
  frame: Int,
  zone: u16,
  edit zone_totals: Totals,
  edit problems: List<Problem>,
) {
  require readings.size % 2 == 0
  claim identical(
    zone_totals.sums(),
    with_pairs((old zone_totals).sums(), readings, readings.size / 2),
  )
  claim identical(
    entries(problems),
    entries(old problems) + bad_readings(frame, zone, readings, readings.size),
  )
  claim (problems.size > (old problems).size) == has_unused(readings, readings.size / 2)

  for at in 0..readings.size / 2 {
    pair = classify(readings[2 * at], readings[2 * at + 1])
    zone_totals.add(pair)
    :unused(bad_humidity, bad_temperature) = pair else continue
    if bad_humidity is some(value) {
      problems.push(Problem { frame, zone, fault: :bad_humidity(at + 1, value) })
    }

    if bad_temperature is some(value) {
      problems.push(Problem { frame, zone, fault: :bad_temperature(at + 1, value) })
    }
  }
}

// The rest is for claims. It says what a capture's frames should add up to, and what's listed.

spec fn is_accepted(bytes: [u8], flaw: Flaw?) -> Bool {
  flaw is none and frames.count_agrees(bytes)
}

// A rejected frame changes no result. An accepted one adds each pair once to its own zone, as
// used or unused, and changes no other.
spec fn are_totals_after(
  after: Map<u16, Totals>,
  before: Map<u16, Totals>,
  bytes: [u8],
  flaw: Flaw?,
) -> Bool {
  if not is_accepted(bytes, flaw) { return identical(after, before) }
  zone = u16(frames.zone_in(bytes))
  readings = frames.readings_in(bytes[4..])
  after.has(zone)
    and identical(
      sums_of(after, zone),
      with_pairs(sums_of(before, zone), readings, readings.size / 2),
    )
    and every other: u16 {
      other == zone or identical(after.get(other), before.get(other))
    }
}

// The checks keep their plan, and know of just the zones that something was listed under.
spec fn are_checks_after(after: Checks?, before: Checks?, bytes: [u8], has_problem: Bool) -> Bool {
  (some(now), some(was)) = (after, before) else return after is none and before is none
  identical(now.plan, was.plan) and every zone: u16 {
    now.problem_zones.has(zone)
      == (was.problem_zones.has(zone) or (has_problem and bytes.le16(0) == zone))
  }
}

// Whether there's a row for just the zones with an accepted frame, and each has just its own pairs.
pub spec fn are_totals_of(zones: Map<u16, Totals>, cuts: [Cut]) -> Bool {
  every zone: u16 {
    zones.has(zone) == cuts.any(cut => is_accepted_for(cut, zone))
      and identical(sums_of(zones, zone), zone_sums(cuts, zone))
  }
}

spec fn sums_of(zones: Map<u16, Totals>, zone: u16) -> Sums {
  if zones.get(zone) is some(found) { found.sums() } else { Sums {} }
}

spec fn is_accepted_for(cut: Cut, zone: u16) -> Bool {
  is_accepted(cut.bytes, cut.flaw) and frames.zone_in(cut.bytes) == zone
}

spec fn zone_sums(cuts: [Cut], zone: u16) -> Sums {
  last = cuts.last() else return Sums {}
  earlier = zone_sums(cuts[..cuts.size - 1], zone)
  if not is_accepted_for(last, zone) { return earlier }
  readings = frames.readings_in(last.bytes[4..])
  with_pairs(earlier, readings, readings.size / 2)
}

// Whether just the zones that are named or have an accepted frame are checked, each on its own
// pairs.
pub spec fn are_checks_of(checks: Checks, cuts: [Cut], cold_surface: Surface) -> Bool {
  every zone: u16 {
    checks.watches.has(zone)
        == (checks.plan.limits.named.has(zone) or cuts.any(cut => is_accepted_for(cut, zone)))
      and checks.sent_by(zone) == zone_pairs(cuts, zone, cold_surface)
  }
}

spec fn zone_pairs(cuts: [Cut], zone: u16, cold_surface: Surface) -> [Sent] {
  last = cuts.last() else return []
  earlier = zone_pairs(cuts[..cuts.size - 1], zone, cold_surface)
  if not is_accepted_for(last, zone) { return earlier }
  readings = frames.readings_in(last.bytes[4..])
  earlier + sent_in(cuts.size, readings, readings.size / 2, cold_surface)
}

// A Problem, for claims.
pub spec data Entry { frame: Int, zone: Int?, fault: Fault }

pub spec fn entries(problems: [Problem]) -> [Entry] {
  problems.map(problem => Entry {
    frame: problem.frame,
    zone: problem.zone.map(zone => Int(zone)),
    fault: problem.fault,
  })
}

// All that has to be listed for one frame, in order.
spec fn entries_for(frame: Int, bytes: [u8], flaw: Flaw?) -> [Entry] {
  require bytes.size <= 1 << 56

  zone: Int? = if bytes.size >= 2 { frames.zone_in(bytes) } else { none }
  if flaw is some(found) { return [Entry { frame, zone, fault: :flawed(found) }] }
  if not frames.count_agrees(bytes) {
    return [Entry { frame, zone, fault: :rejected(frames.rejection_of(bytes)) }]
  }

  readings = frames.readings_in(bytes[4..])
  bad_readings(frame, frames.zone_in(bytes), readings, readings.size)
}

// An entry for each of the first `count` readings that can't be used.
spec fn bad_readings(frame: Int, zone: Int, readings: [F32], count: Int) -> [Entry] {
  require 0 <= count <= readings.size <= 1 << 56
  decreases count

  if count == 0 { return [] }
  index = count - 1
  earlier = bad_readings(frame, zone, readings, index)
  reading = readings[index]
  if not is_bad(index, reading) { return earlier }
  earlier + [Entry { frame, zone, fault: fault_at(index, reading) }]
}

spec fn fault_at(index: Size, reading: F32) -> Fault {
  pair = index / 2 + 1
  if index % 2 == 0 { :bad_humidity(pair, reading) } else { :bad_temperature(pair, reading) }
}

// Whether the reading at this index of a frame has to be listed.
spec fn is_bad(index: Int, reading: F32) -> Bool {
  not reading.is_finite()
    or (index % 2 == 0 and humidity(reading) is none)
    or (index % 2 == 1 and temperature(reading) is none)
}

// This checks `entries_for` itself: a rejected frame is listed once, and no bad reading in
// an accepted one is missed.
pub proof fn no_fault_is_missed(frame: Int, bytes: [u8], flaw: Flaw?) {
  require bytes.size <= 1 << 56

  spec listed = entries_for(frame, bytes, flaw)
  claim if not is_accepted(bytes, flaw) { listed.size == 1 and listed[0].frame == frame }
  claim if is_accepted(bytes, flaw) {
    every index, reading in frames.readings_in(bytes[4..]) {
      if is_bad(index, reading) {
        any entry in listed {
          identical(entry, Entry {
            frame,
            zone: frames.zone_in(bytes),
            fault: fault_at(index, reading),
          })
        }
      }
    }
  }
}
