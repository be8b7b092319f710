fn table_of(records: [(Int, i32)]) -> LeapSeconds {
  LeapSeconds.checked(records.map(((occurrence, correction)) => Leap { occurrence, correction }))
}

test "an added second has no UTC instant" {
  leaps = table_of([(78_796_800, 1)])
  expect leaps.to_utc(78_796_799) == 78_796_799
  expect leaps.to_utc(78_796_800) fails :no_such_second
  expect leaps.to_utc(78_796_801) == 78_796_800
}

test "conversions agree with two clocks that tick side by side" (is_added: [Bool; 5]) {
  var records = List<(Int, i32)>(), pairs = List<(Int, Instant)>(), file_time = 0, instant = 0
  for adds in is_added {
    for _ in 0..3 {
      pairs.push((file_time, instant))
      file_time += 1
      instant += 1
    }

    occurrence = file_time
    if adds { file_time += 1 } else { instant += 1 }
    records.push((occurrence, i32(file_time - instant)))
  }

  leaps = table_of(records)
  for (stored, utc) in pairs {
    expect leaps.to_utc(stored) == utc
    expect leaps.to_file_time(utc) == stored
  }
}

expect table_of([(100, -1)]).to_file_time(100) fails :no_such_second
expect table_of([(100, 1)]).to_file_time(Int.max_value()) fails :no_such_second
expect table_of([(100, 1), (100, 2)]) fails :out_of_order
expect table_of([(100, 1), (200, 3)]) fails :bad_step
expect table_of([(100, 1), (200, 1), (300, 2)]) fails :bad_step
expect not table_of([(100, 1), (200, 2)]).needs_version_4()
expect table_of([(100, 1), (200, 1)]).needs_version_4()
expect table_of([(100, 27)]).needs_version_4()
