import json

const crude: Table = [
  Entry { celsius: -5, factor: 1.017 },
  Entry { celsius: 15, factor: 1 },
  Entry { celsius: 25, factor: 0.9915 },
]

test "a listed temperature has its own factor" {
  for entry in crude { expect factor_at(crude, entry.celsius) == entry.factor }
}

test "between entries, the factor is on the line that joins them" {
  expect factor_at(crude, 0) == 1.01275
  expect factor_at(crude, 17) == 0.9983
  expect factor_at(crude, 15.1) == 0.99992  // It's 0.999915, and a half rounds up.
}

test "there's no factor outside the table" {
  expect factor_at(crude, -5.01) is none
  expect factor_at(crude, 25.01) is none
}

test "a table that's empty, unsorted or has a temperature twice isn't read" {
  text = each(
    `[]`,
    `[{"celsius":20,"factor":0.99},{"celsius":15,"factor":1}]`,
    `[{"celsius":15,"factor":1},{"celsius":15,"factor":0.99}]`,
  )
  expect json.try_decode<Table>(text) is none
}
