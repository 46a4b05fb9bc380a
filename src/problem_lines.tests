fn line_for(zone: u16?, fault: survey.Fault) -> Text { text([Problem { frame: 3, zone, fault }]) }

test line_for {
  7, :bad_humidity(1, F32.nan())          => "frame 3, zone 7: pair 1's humidity is NaN\n"
  7, :bad_humidity(2, F32.infinity())     => "frame 3, zone 7: pair 2's humidity is +infinity\n"
  7, :bad_temperature(2, -F32.infinity()) => "frame 3, zone 7: pair 2's temperature is -infinity\n"
  7, :bad_humidity(1, 125.5)              => "frame 3, zone 7: pair 1's humidity is 125.5%, outside -10 to 120\n"
  7, :bad_temperature(1, 125.5)           => "frame 3, zone 7: pair 1's temperature is 125.5 °C, outside -80 to 100\n"
  7, :rejected(:wrong_count(2, 9))        => "frame 3, zone 7: rejected, as a count of 2 needs 12 bytes but it has 9\n"
  none, :rejected(:no_header(1))          => "frame 3, no zone: rejected, as it has only 1 byte\n"
  7, :flawed(:bad_escape)                 => "frame 3, zone 7: rejected, as it has a broken escape\n"
  7, :flawed(:too_long)                   => "frame 3, zone 7: rejected, as it's longer than any count allows\n"
  7, :flawed(:cut_off)                    => "frame 3, zone 7: rejected, as the capture ends inside it\n"
}
