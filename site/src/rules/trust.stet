// How far someone trusted the useless bell.
import ./piles { Effect }

// Links that have been sent depend on a word for each case, which `trust_word` in class_link.stet
// keeps for them.
pub type Trust = more_than_stingy | some_faith | not_fooled | blamed

// Compares the ratings of the generous, useless bell and of the stingy one that worked.
pub fn Trust.from_ratings(useless: Effect, stingy: Effect) -> Trust {
  if useless < -10 { return :blamed }
  if useless <= 10 { return :not_fooled }
  if useless > stingy { :more_than_stingy } else { :some_faith }
}
