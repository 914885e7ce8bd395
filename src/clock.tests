import ./cases { Case, random_case }
import ./model

const set_back: Changes = [Change { at: 1000, offset: 60 }]
const set_forward: Changes = [Change { at: 1000, offset: 180 }]

test "the high reading stands still while a clock set back repeats itself" {
  expect high_reading(120, set_back, 998) == 1118
  expect high_reading(120, set_back, each(999..=1059)) == 1119
  expect high_reading(120, set_back, 1060) == 1120
}

test "the high reading jumps when a clock is set forward" {
  expect high_reading(120, set_forward, 999) == 1119
  expect high_reading(120, set_forward, 1000) == 1180
}

test "a peak of one minute holds for 28 hours, past later changes" {
  changes: Changes = [
    Change { at: 0, offset: 840 },
    Change { at: 1, offset: -840 },
    Change { at: 900, offset: -840 },
  ]

  expect high_reading(-840, changes, each(0, 1, 900, 1680)) == 840
  expect high_reading(-840, changes, 1681) == 841
}

test "a reading that's skipped is reached at the change" {
  expect first_minute_reading(120, set_forward, 0, 1119) == 999
  expect first_minute_reading(120, set_forward, 0, each(1120..=1180)) == 1000
  expect first_minute_reading(120, set_forward, 0, 1181) == 1001
}

test "a reading that's repeated is reached the first time" {
  expect first_minute_reading(120, set_back, 0, 1119) == 999
  expect first_minute_reading(120, set_back, 0, 1120) == 1060
}

test "the high reading matches the plain model" (seed: u64) {
  Case { tariff, arrival, departure } = random_case(seed, :absent)
  for at, high in model.high_readings(tariff, arrival, departure) {
    expect high_reading(tariff.offset, tariff.changes, arrival + at) == high
  }
}
