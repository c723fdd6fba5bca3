fn values_of(heights: [Metres]) -> List<Value> {
  heights.map(height => Value {
    station: :mark(0),
    name: "A",
    height,
    occupation: survey.Occupation { loop_name: "1", loop_at: 0, line: 2, role: :sight },
  })
}

test "values that differ by just the tolerance agree" {
  expect not is_beyond(values_of([10, 10.003]), 3)
  expect is_beyond(values_of([10.0031, 10]), 3)
  expect not is_beyond(values_of([10, 10]), 0)
}

test "values can't creep past the tolerance in small steps" {
  expect is_beyond(values_of([10.002, 10, 10.004]), 3)
}

test "values that agree give their mean, with a half going to the even tenth" {
  expect agreed_height(values_of([10, 10.001, 10.0021])) == 10.001
  expect agreed_height(values_of([0.0001, 0.0002])) == 0.0002
  expect agreed_height(values_of([0.0002, 0.0003])) == 0.0002
  expect agreed_height(values_of([-0.0003, -0.0004])) == -0.0004
  expect agreed_height(values_of([300_000_000_000_000; 9])) == 300_000_000_000_000
}

test "a mark that a loop was checked on keeps its known height" {
  var values = values_of([10.002, 10])
  values[1].occupation = survey.Occupation {
    loop_name: "1",
    loop_at: 0,
    line: 3,
    role: :catalog_check,
  }

  expect agreed_height(values) == 10
}
