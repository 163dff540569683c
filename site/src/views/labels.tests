test "a short name is whole in any alphabet, and a long one is cut by bytes" {
  expect name_in_mortar("сердце слона", 1, false) == "сердце слона"
  expect name_in_mortar("сердцебиение слона", 1, false) == "сердцеб…"
  expect name_in_mortar("сердцебиение слона", 1, true) == "сердцеби…"
  expect name_in_mortar("🥁".repeat(17), 1, true) == "🥁".repeat(17)
  expect name_in_mortar("🥁".repeat(18), 1, true) == "🥁🥁🥁🥁…"
}

test "a name in the ratio is cut only on a slide" {
  expect name_in_ratio("blue whale heart at rest", false) == "blue whale heart at rest"
  expect name_in_ratio("blue whale heart at rest", true) == "blue whale heart…"
}
