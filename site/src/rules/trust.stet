// The report's four verdicts on the useless bell.
import ./piles { Effect }

// Links that have been sent depend on a word for each case, which `trust_word` in class_link.stet
// keeps for them.
pub type Trust = more_than_working | some_faith | not_fooled | blamed

// Compares the ratings of the generous, useless bell and of the stingy one that worked.
pub fn Trust.from_ratings(useless: Effect, working: Effect) -> Trust {
  if useless < -10 { return :blamed }
  if useless <= 10 { return :not_fooled }
  if useless > working { :more_than_working } else { :some_faith }
}
