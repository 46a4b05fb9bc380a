// Goes through a capture's frames. It keeps each zone's totals, and lists what it can't use.
import ./air { Surface }
import ./checks { Checks, Plan, has_unused, sent_in }
import ./excursions { Sent }
import ./frames { Rejection }
import ./pairs { classify }
import ./readings { humidity, temperature }
import ./slip { Cut, Flaw }
import ./totals { Sums, Totals, with_pairs }

must only panic explicitly

pub type Fault =
  | flawed(Flaw)
  | rejected(Rejection)
  | bad_humidity(pair: Int, value: F32)
  | bad_temperature(pair: Int, value: F32)

// Frames are numbered from 1, as are a frame's pairs. The zone is none if the frame is too short to
// have one.
pub data Problem { frame: Int, zone: u16?, fault: Fault }

pub type Survey {
  pub readonly cold_surface: Surface,  // For every dew point, in a row or in a dew margin.
  pub readonly zones: Map<u16, Totals> = Map(),
  pub readonly checks: Checks? = none,  // It's none if no limits were given.
  pub readonly frame_count: Int = 0,
  pub readonly seen: ProofOnly<List<Cut>> = proof_only([]),  // Every frame so far.
  readings: List<F32> = [],                                  // Scratch space.
}
  claim @frame_count == @seen.size
  claim are_totals_of(@zones, @seen)
  claim if @checks is some(checks) { are_checks_of(checks, @seen, @cold_surface) }

pub fn Survey.new(cold_surface: Surface, plan: Plan? = none) -> Survey {
  claim result.cold_surface == cold_surface and (result.checks is none) == (plan is none)

  Survey { cold_surface, checks: plan.map(given => Checks(given)) }
}

pub fn Survey.add_frame(edit self, bytes: [u8], flaw: Flaw?, edit problems: List<Problem>) {
  spec is_sound = flaw is none and frames.count_agrees(bytes)
  claim @frame_count == old @frame_count + 1 and @seen == old @seen + [Cut { bytes, flaw }]

  // A frame that isn't sound changes no result.
  claim if not is_sound { identical(@zones, old @zones) }

  // The list grows by just this frame's faults, each under the frame's number and zone.
  claim identical(entries(problems), entries(old problems) + entries_for(@frame_count, bytes, flaw))

  // So a frame that isn't sound is listed once, and no bad reading in a sound one is missed.
  claim if not is_sound {
    problems.size == (old problems).size + 1 and problems[problems.size - 1].frame == @frame_count
  }

  claim is_kept(old problems, problems)
  claim if is_sound {
    every index, reading in frames.readings_in(bytes[4..]) {
      if is_bad(index, reading) {
        is_listed(problems, @frame_count, frames.zone_in(bytes), index)
      }
    }
  }

  // A sound frame adds each pair once to its own zone, as used or unused, and changes no other.
  claim if is_sound {
    zone = u16(frames.zone_in(bytes))
    sent = frames.readings_in(bytes[4..])
    identical(sums_of(@zones, zone), with_pairs(sums_of(old @zones, zone), sent, sent.size / 2))
  }

  claim if is_sound { @zones.has(u16(frames.zone_in(bytes))) }

  claim every other: u16 {
    if is_sound and other != frames.zone_in(bytes) {
      identical(@zones.get(other), (old @zones).get(other))
    }
  }

  // The checks keep their plan, and know of just the zones that something was listed under.
  claim @cold_surface == old @cold_surface and (@checks is none) == (old @checks is none)
  claim if @checks is some(checks) and old @checks is some(before) {
    identical(checks.plan, before.plan) and every zone: u16 {
      checks.listed.has(zone)
        == (before.listed.has(zone)
          or (problems.size > (old problems).size and bytes.le16(0) == zone))
    }
  }

  @frame_count += 1
  @seen = proof_only(@seen + [Cut { bytes, flaw }])
  if flaw is some(found) {
    problems.push(Problem { frame: @frame_count, zone: bytes.le16(0), fault: :flawed(found) })
    if edit @checks is some(checks) { checks.add_rejected(bytes.le16(0)) }
    return
  }

  frame = frames.parse(bytes) catch rejection {
    problems.push(Problem { frame: @frame_count, zone: bytes.le16(0), fault: :rejected(rejection) })
    if edit @checks is some(checks) { checks.add_rejected(bytes.le16(0)) }
    return
  }

  frames.decode(frame.payload, edit @readings)
  edit zone_totals = @zones.get_or_insert(frame.zone, Totals())
  add_pairs(@readings, @frame_count, frame.zone, edit zone_totals, edit problems)
  if edit @checks is some(checks) {
    checks.add_accepted(@frame_count, frame.zone, @readings, @cold_surface)
  }
}

fn add_pairs(
  readings: [F32],
  frame: Int,
  zone: u16,
  edit zone_totals: Totals,
  edit problems: List<Problem>,
) {
  require readings.size % 2 == 0
  claim identical(
    zone_totals.sums(),
    with_pairs((old zone_totals).sums(), readings, readings.size / 2),
  )
  claim identical(
    entries(problems),
    entries(old problems) + bad_readings(frame, zone, readings, readings.size),
  )
  claim is_kept(old problems, problems)
  claim (problems.size > (old problems).size) == has_unused(readings, readings.size / 2)
  claim every index in 0..readings.size {
    not is_bad(index, readings[index]) or is_listed(problems, frame, zone, index)
  }

  for at in 0..readings.size / 2 {
    pair = classify(readings[2 * at], readings[2 * at + 1])
    zone_totals.add(pair)
    :unused(bad_humidity, bad_temperature) = pair else continue
    if bad_humidity is some(value) {
      problems.push(Problem { frame, zone, fault: :bad_humidity(at + 1, value) })
    }

    if bad_temperature is some(value) {
      problems.push(Problem { frame, zone, fault: :bad_temperature(at + 1, value) })
    }
  }
}

// Whether there's a row for just the zones with a sound frame, and each has just its own pairs.
pub spec fn are_totals_of(zones: Map<u16, Totals>, cuts: [Cut]) -> Bool {
  every zone: u16 {
    zones.has(zone) == cuts.any(cut => is_sound_for(cut, zone))
      and identical(sums_of(zones, zone), zone_sums(cuts, zone))
  }
}

spec fn is_sound_for(cut: Cut, zone: u16) -> Bool {
  cut.flaw is none and frames.count_agrees(cut.bytes) and frames.zone_in(cut.bytes) == zone
}

spec fn zone_sums(cuts: [Cut], zone: u16) -> Sums {
  last = cuts.last() else return Sums {}
  earlier = zone_sums(cuts[..cuts.size - 1], zone)
  if not is_sound_for(last, zone) { return earlier }
  sent = frames.readings_in(last.bytes[4..])
  with_pairs(earlier, sent, sent.size / 2)
}

// Whether just the zones that are named or have a sound frame are checked, each on its own pairs.
pub spec fn are_checks_of(checks: Checks, cuts: [Cut], cold_surface: Surface) -> Bool {
  every zone: u16 {
    checks.watches.has(zone)
        == (checks.plan.limits.named.has(zone) or cuts.any(cut => is_sound_for(cut, zone)))
      and checks.sent_by(zone) == zone_pairs(cuts, zone, cold_surface)
  }
}

spec fn zone_pairs(cuts: [Cut], zone: u16, cold_surface: Surface) -> [Sent] {
  last = cuts.last() else return []
  earlier = zone_pairs(cuts[..cuts.size - 1], zone, cold_surface)
  if not is_sound_for(last, zone) { return earlier }
  sent = frames.readings_in(last.bytes[4..])
  earlier + sent_in(cuts.size, sent, sent.size / 2, cold_surface)
}

// A Problem, for claims.
pub spec data Entry { frame: Int, zone: Int?, fault: Fault }

pub spec fn entries(problems: [Problem]) -> [Entry] {
  problems.map(problem => Entry {
    frame: problem.frame,
    zone: problem.zone.map(zone => Int(zone)),
    fault: problem.fault,
  })
}

// All that has to be listed for one frame, in order.
spec fn entries_for(frame: Int, bytes: [u8], flaw: Flaw?) -> [Entry] {
  require bytes.size <= 1 << 56

  zone: Int? = if bytes.size >= 2 { frames.zone_in(bytes) } else { none }
  if flaw is some(found) { return [Entry { frame, zone, fault: :flawed(found) }] }
  if not frames.count_agrees(bytes) {
    return [Entry { frame, zone, fault: :rejected(frames.rejection_of(bytes)) }]
  }

  readings = frames.readings_in(bytes[4..])
  bad_readings(frame, frames.zone_in(bytes), readings, readings.size)
}

// An entry for each of the first `count` readings that can't be used.
spec fn bad_readings(frame: Int, zone: Int, readings: [F32], count: Int) -> [Entry] {
  require 0 <= count <= readings.size <= 1 << 56
  decreases count

  if count == 0 { return [] }
  index = count - 1
  earlier = bad_readings(frame, zone, readings, index)
  reading = readings[index]
  if not is_bad(index, reading) { return earlier }
  earlier + [Entry { frame, zone, fault: fault_at(index, reading) }]
}

spec fn fault_at(index: Size, reading: F32) -> Fault {
  pair = index / 2 + 1
  if index % 2 == 0 { :bad_humidity(pair, reading) } else { :bad_temperature(pair, reading) }
}

// Whether the reading at this index of a frame has to be listed.
spec fn is_bad(index: Int, reading: F32) -> Bool {
  not reading.is_finite()
    or (index % 2 == 0 and humidity(reading) is none)
    or (index % 2 == 1 and temperature(reading) is none)
}

spec fn is_listed(problems: [Problem], frame: Int, zone: Int, index: Int) -> Bool {
  any problem in problems {
    problem.frame == frame
      and problem.zone is some(named)
      and named == zone
      and match problem.fault {
        :bad_humidity(pair, _) => index == 2 * pair - 2
        :bad_temperature(pair, _) => index == 2 * pair - 1
        :flawed(_) | :rejected(_) => false
      }
  }
}

spec fn is_kept(before: [Problem], after: [Problem]) -> Bool {
  before.size <= after.size and identical(after[..before.size], before)
}

spec fn sums_of(zones: Map<u16, Totals>, zone: u16) -> Sums {
  if zones.get(zone) is some(found) { found.sums() } else { Sums {} }
}
