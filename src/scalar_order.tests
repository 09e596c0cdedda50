import ./parse

fn names_in_order(text: Str) -> Text {
  problem = parse.read_problem(text, 9)
  scalars_last(problem).map(i => problem.names[i]).join(" ")
}

test "a scalar comes after those that fix it, and free ones come last" {
  text = "scalar F\nscalar T\nscalar S\nparticle a\nallow: T + S\nallow: F - F\nallow: S + a"
  expect names_in_order(text) == "a S T F"
}

test "if a scalar has to be guessed, it's the one with the lowest limit" {
  text = "scalar S\nscalar T\nscalar U limit 1\nallow: S + T\nallow: T + U"
  expect names_in_order(text) == "U T S"
}

test "a scalar's own limit counts only up to the problem's" {
  text = "scalar S limit 99\nscalar T limit 99\nscalar U\nscalar V\nallow: S + T\nallow: U + V"
  expect names_in_order(text) == "S T U V"
}
