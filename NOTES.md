# Notes

## Open questions about the spec
- **What is a zone's dew point over a whole day?** Here it's the dew point of the zone's mean vapor
  pressure, and "the temperature it came from" is the zone's mean temperature. In a zone that stays
  near saturation while its temperature swings, the first can come out above the second. The mean
  temperature is then reported as the dew point.
- **Should a humidity far outside 0–100 be used?** The spec says to clamp, so even 6000% is used, as
  100%. The report counts each zone's clamped readings, so that such a sensor still shows.
- **Which finite temperatures can't be used?** The spec gives no range, but a vapor pressure formula
  has one. A temperature that rounds to below -80 °C or above 100 °C is listed and left out.
- **Should frames have a checksum?** The spec names none, so they don't. A frame that lost or gained
  bytes is rejected, but a flipped bit in a zone or a reading goes unnoticed.

## Rules that must always hold
1. A NaN or infinite reading is never used in any result.
2. Every reading that can't be used is listed, with its frame and zone.
3. Every reported relative humidity lies between 0 and 100 inclusive, after rounding.
4. A reported dew point is never above the temperature it came from.
5. A frame whose count disagrees with its length is rejected whole, and never partly read.
6. Every usable pair of readings in a sound frame counts once, and only for its own zone.
