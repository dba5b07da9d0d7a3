import ./boundaries { spans_over }
import ./helpers { CoveredTime, TurningSky, lunation }
import ./shop { Longitudes, Shop, degree }

test "the new moons are the seconds at which Shukla 1 begins" (from: CoveredTime) {
  moons = over(from, from + 100 * clock.day)
  spans = spans_over(moons[0], moons[moons.size - 1])
  expect moons == spans.filter(span => span.tithi == 1).map(span => span.begins)
  expect moons[0] <= from < moons[1]
  expect moons[moons.size - 2] <= from + 100 * clock.day < moons[moons.size - 1]
}

test "a search that starts right on a new moon finds the same times" (near: CoveredTime) {
  moons = over(near, near)
  expect over(moons[0], moons[1] - 1) == moons
  expect over(moons[1] - 1, moons[1] - 1) == moons
  expect over(moons[1], moons[1])[0] == moons[1]
}

test "an estimate that's a lunation early adds no new moon" {
  with Shop = TurningSky { month: 30 * clock.day, sankranti: 0 } {
    Shop.longitudes.answer_next(Longitudes { sun: 0, moon: 359 * degree })
    expect over(clock.hour, clock.hour) == [0, lunation]
  }
}
