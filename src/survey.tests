import ./captures { frame_of }

fn survey_of(frame_bytes: [List<u8>]) -> (Survey, List<Problem>) {
  var survey = Survey(:water), problems = List<Problem>()
  for bytes in frame_bytes { survey.add_frame(bytes, none, edit problems) }
  (survey, problems)
}

test "each zone gets its own frames' pairs" {
  (survey, problems) = survey_of([
    frame_of(2, [(50.0, 20.0), (60.0, 21.0)]),
    frame_of(1, [(10.0, 5.0)]),
    frame_of(2, [(70.0, 22.0)]),
  ])

  expect problems.is_empty()
  expect survey.zones[1].used == 1 and survey.zones[1].humidity_tenths == 100
  expect survey.zones[2].used == 3 and survey.zones[2].temperature_hundredths == 6300
}

test "each bad reading is listed, even two in one pair" {
  infinity = F32.infinity()
  (survey, problems) =
    survey_of([frame_of(1, []), frame_of(9, [(50.0, 125.0), (50.0, 20.0), (infinity, -infinity)])])

  expect survey.zones[9].used == 1 and survey.zones[9].unused == 2
  expect problems == [
    Problem { frame: 2, zone: 9, fault: :bad_temperature(1, 125.0) },
    Problem { frame: 2, zone: 9, fault: :bad_humidity(3, infinity) },
    Problem { frame: 2, zone: 9, fault: :bad_temperature(3, -infinity) },
  ]
}

test "a frame with the wrong count adds nothing, not even its zone" {
  whole = frame_of(3, [(50.0, 20.0), (F32.nan(), 20.0)])
  (survey, problems) = survey_of([whole[..8], whole + whole[4..8], [3]])
  expect survey.zones.is_empty()
  expect problems == [
    Problem { frame: 1, zone: 3, fault: :rejected(:wrong_count(2, 8)) },
    Problem { frame: 2, zone: 3, fault: :rejected(:wrong_count(2, 16)) },
    Problem { frame: 3, zone: none, fault: :rejected(:no_header(1)) },
  ]
}

test "a frame with a flaw adds nothing, even if its count agrees" (flaw: Flaw) {
  var survey = Survey(:water), problems = List<Problem>()
  survey.add_frame(frame_of(3, [(50.0, 20.0)]), flaw, edit problems)
  expect survey.zones.is_empty()
  expect problems == [Problem { frame: 1, zone: 3, fault: :flawed(flaw) }]
}
