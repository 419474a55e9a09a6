import ./samples

fn elbow_key() -> Text { draw(samples.elbow_puzzle(), samples.id).xml() }

test "the key names the answer and the tempting mistake, and says how much that lights" {
  expect elbow_key().contains("The answer: B<")
  expect elbow_key().contains("The tempting mistake: C<")
  expect elbow_key().contains("It lights 96.66% of the floor")
}

test "a ruler line runs from the tempting lamp, past the corner, to the far wall" {
  expect elbow_key().contains("class=\"ruler\" d=\"M7,25 4.8,14\"")
}

test "only the answer's small plan is said to be in the answer" {
  expect elbow_key().count("is in the answer") == 1
  expect elbow_key().contains(">B</tspan> is in the answer")
}
