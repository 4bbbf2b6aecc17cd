expect [signed(40), signed(0), signed(-5)] == ["+40", "0", "−5"]
expect [35, 50, 1, 0, -1, -5].map(signed_halves) == ["+17.5", "+25", "+0.5", "0", "−0.5", "−2.5"]
expect [finding(10), finding(0), finding(-10)] == ["helps", "does nothing", "hurts"]

test "the scale's words point the same way as its number" (rating: Effect) {
  expect meaning(rating).contains("more") == (rating > 0)
  expect meaning(rating).contains("less") == (rating < 0)
}

test "an appraisal says how far out a rating was, and which way" {
  harmful = Piles.from_rates(2, 3, 6)
  expect appraisal(-30, harmful) == "You got it exactly."
  expect appraisal(-40, harmful) == "You were close: just 10 points out."
  expect appraisal(-45, harmful) == "You rated it 15 points too low."
  expect appraisal(20, harmful) == "You rated it 50 points too high."
  expect appraisal(20, Piles.from_rates(3, 8, 8)).ends_with("keep meeting by chance.")
}

expect listed(["a"], "or") == "a"
expect listed(["a", "b", "c"], "or") == "a, b or c"

expect faith(15, 10) == "You trusted a useless bell more than one that worked."
expect faith(15, 15) == "A useless bell earned some of your faith."
expect faith(10, -50) == "The generous bell didn't fool you."
expect faith(-15, 40) == "You blamed a bell that did nothing at all."
expect faith(11, 10) == "You trusted a useless bell more than one that worked."
expect faith(11, 11) == "A useless bell earned some of your faith."
expect faith(-10, -50) == "The generous bell didn't fool you."
expect faith(0, 0) == "The generous bell didn't fool you."
expect faith(-11, -50) == "You blamed a bell that did nothing at all."

expect [0, 1, 2].map(count => "{trust_label(:not_fooled, count)}")
  == ["weren't fooled", "wasn't fooled", "weren't fooled"]
