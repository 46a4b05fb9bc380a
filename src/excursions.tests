import half { F16 }
import ./pairs { used_pair }

const unused: F32 = 999.0

// Each humidity is sent at 20 °C, two to a frame.
fn tracker_of(rule: Rule, grace: Grace, reports_excursions: Bool, humidities: [F32]) -> Tracker {
  var tracker = Tracker(rule, grace, reports_excursions)
  for at, humidity in humidities { tracker.add(1 + at / 2, used_pair(humidity, 20.0, :water)) }
  tracker
}

fn found(limit: Limit, bound: Level, grace: Grace, humidities: List<F32>) -> Text {
  runs = tracker_of(Rule { limit, bound }, grace, true, humidities).excursions()
  runs.map(run => "{run.frame} {run.first}-{run.last} {run.pairs} {run.worst}").join(", ")
}

test "a value that's equal to its limit is within it, after rounding" {
  expect found(:humidity_max, 60, 0, [60.0, 60.04, 60.06]) == "2 3-3 1 60.10"
  expect found(:humidity_min, 40, 0, [39.94, 39.96, 40.0]) == "1 1-1 1 39.90"
  expect found(:humidity_max, 55.55, 0, [55.5, 55.6]) == "1 2-2 1 55.60"
  expect found(:humidity_max, 100, 0, [104.0]) == ""
}

test "an excursion goes on across frames, until a used pair is within the limit" {
  expect found(:humidity_max, 60, 0, [50.0, 70.0, 82.0, 65.0, 60.0, 61.0])
    == "1 2-4 3 82.00, 3 6-6 1 61.00"
  expect found(:humidity_min, 40, 0, [30.0, 20.0, 35.0]) == "1 1-3 3 20.00"
}

test "an unused pair has a place, but neither ends nor lengthens an excursion" {
  expect found(:humidity_max, 60, 0, [unused, 70.0, unused, 65.0, unused, 50.0]) == "1 2-4 2 70.00"
  expect found(:humidity_max, 60, 2, [70.0, unused, 65.0, unused]) == ""
}

test "the grace ignores that many pairs or fewer" {
  humidities: List<F32> = [70.0, 50.0, 70.0, 70.0, 50.0, 70.0, 70.0, 70.0]
  expect found(:humidity_max, 60, 1, humidities) == "2 3-4 2 70.00, 3 6-8 3 70.00"
  expect found(:humidity_max, 60, 2, humidities) == "3 6-8 3 70.00"
  expect found(:humidity_max, 60, 3, humidities) == ""
}

test "dry air is within any dew margin, and so ends an excursion" {
  expect found(:dew_margin_min, 100, 0, [50.0, 0.0, 100.0]) == "1 1-1 1 10.73, 2 3-3 1 0.00"
}

test "the count is the same when excursions aren't reported, and then none is kept" (
  bytes: List<u8>,
  grace: u8,
) {
  rule = Rule { limit: :humidity_max, bound: 60 }
  humidities = bytes.map(byte => F32(byte % 128))
  counter = tracker_of(rule, grace % 3, false, humidities)
  expect counter.count() == tracker_of(rule, grace % 3, true, humidities).excursions().size
  expect counter.ended.is_empty()
}

// Every finite half float, in order, with one zero.
fn all_halves() -> List<F32> {
  sizes = List.filled_by(0x7c00, bits => F16.from_bits(u16(bits)).to_f32())
  sizes[1..].reversed().map(size => -size) + sizes
}

test "every temperature limit lets in its nearest half float, and judges the others as rounded" {
  halves = all_halves()
  for hundredths in -8000..=10_000 {
    // A half float times 100 is exact.
    above = halves.partition_point(one => F64(one) * 100.0 < F64(hundredths))
    is_lower_nearer = (F64(halves[above - 1]) + F64(halves[above])) * 50.0 > F64(hundredths)
    nearest = above - Int(is_lower_nearer)
    for at in nearest - 2..=nearest + 2 {
      pair = used_pair(0.0, halves[at], :water) else continue
      for limit in [Limit.temperature_min, :temperature_max] {
        var tracker = Tracker(Rule { limit, bound: Level.units(hundredths) }, 0, false)
        tracker.add(1, pair)
        excess = (pair.temperature.units - hundredths) * if limit.is_minimum { -1 } else { 1 }
        expect tracker.count() == Int(at != nearest and excess > 0)
      }
    }
  }
}

test "a humidity or a dew margin gets no such allowance" {
  // The half floats nearest to these limits are 64.0625, 40.5 and 16.09375.
  expect found(:humidity_max, 64.04, 0, [64.0625]) == "1 1-1 1 64.10"
  expect found(:humidity_min, 40.51, 0, [40.5]) == "1 1-1 1 40.50"

  var tracker = Tracker(Rule { limit: :dew_margin_min, bound: 16.1 }, 0, false)
  tracker.add(1, Pair { humidity: 30, temperature: 16.09, dew_margin: 16.09 })
  expect tracker.count() == 1
}
