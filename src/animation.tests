expect short(-0.01) == "0" and short(2.26) == "2.3" and short(0.00001, 5) == "0.00001"
expect double_spline([Point(0.0, 0.0), Point(10.2, 5.0), Point(4.0, 10.0)]) == "M0 0t10 5 4 10-6 5"

test "what never changes isn't animated" {
  expect rotated([5.0, 5.0, 5.0], "<g/>").text() == "<g transform='rotate(5)'><g/></g>"
}

test "a steady change needs only its ends" {
  expect rotated([0.0, 10.0, 20.0, 30.0, 0.0], "")
    .text()
    .contains(`dur="0.2s" repeatCount="indefinite" keyTimes="0;0.75;1" values="0;30;0"`)
}

test "the frames that are dropped can be drawn from those that are kept" (steps: List<i8>) {
  var values: List<F64> = [0.0, 1.0]
  for step in steps { values.push(values[values.size - 1] + F64(step) / 16.0) }

  kept = keyframes(values.map(value => List.filled(1, value)), 1.0)
  expect kept[0] == 0 and kept.last() == values.size - 1
  for key in 1..kept.size {
    (from, to) = (kept[key - 1], kept[key])
    expect from < to
    slope = (values[to] - values[from]) / F64(to - from)
    for at in from..to {
      expect (values[from] + slope * F64(at - from) - values[at]).abs() < 1.001
    }
  }
}

test "a stepped value is written each time that it changes" {
  expect stepped([0, 0, 30, 60, 60], "")
    .text()
    .contains(`keyTimes="0;0.5;0.75" values="0 0;0 30;0 60"`)
}
