// The words that depend on a number, or on what the rules found.
import ./rules/casting
import ./rules/habits { Pull }
import ./rules/piles { Effect, Piles }
import ./rules/roll { Reason }
import ./rules/suspects { Verdict }
import ./rules/trust { Trust }

pub fn signed(points: Int) -> Text {
  if points > 0 { "+{points}" } else if points < 0 { "−{-points}" } else { "0" }
}

// Writes a number of half points, so 35 is "+17.5".
pub fn signed_halves(halves: Int) -> Text {
  if halves % 2 == 0 { return signed(halves / 2) }
  "{if halves > 0 { "+" } else { "−" }}{halves.abs() / 2}.5"
}

// Says what a place on the rating scale means.
pub table meaning(rating: Effect) -> Str {
  -100..=-61 => "Ringing makes a treat far less likely"
  -60..=-21  => "Ringing makes a treat less likely"
  -20..=-1   => "Ringing makes a treat a little less likely"
  0          => "Ringing makes no difference"
  1..=20     => "Ringing makes a treat a little more likely"
  21..=60    => "Ringing makes a treat more likely"
  61..=100   => "Ringing makes a treat far more likely"
}

pub fn finding(effect: Effect) -> Str {
  if effect > 0 { "helps" } else if effect < 0 { "hurts" } else { "does nothing" }
}

// Compares a rating with the truth.
pub fn appraisal(rating: Effect, piles: Piles) -> Text {
  error = rating - piles.effect()
  if error == 0 { return "You got it exactly." }
  if error.abs() <= 10 { return "You were close: just {error.abs()} points out." }
  if error < 0 { return "You rated it {-error} points too low." }

  too_high = "You rated it {error} points too high."
  if not piles.is_generous_but_useless() { return too_high }
  "{too_high} With treats this common, rings and treats keep meeting by chance."
}

// Joins items as in "a, b or c".
pub fn listed(items: [Text], last_word: Str) -> Text {
  if items.size < 2 { return items.join("") }
  "{items[..items.size - 1].join(", ")} {last_word} {items[items.size - 1]}"
}

// Says why a later rat was picked, given the answers before it.
pub fn purpose(earlier: [Verdict]) -> Text {
  titles = casting.contenders(earlier).map(habit => "{habit.title}")
  if suspects.fitting(earlier).size == 1 { return "to test {titles[0]} against {titles[1]}" }
  "to tell {listed(titles, "and")} apart"
}

// Says what a pile was found to do to someone's ratings.
pub table pull_label(found: Pull?) -> Str {
  some(:raises)  => "Raises your faith"
  some(:lowers)  => "Lowers your faith"
  some(:ignored) => "Ignored"
  none           => "Can't tell"
}

// Compares the ratings of the generous, useless bell and of the stingy one that worked.
pub fn faith(useless: Effect, stingy: Effect) -> Str {
  match Trust.from_ratings(useless, stingy) {
    :more_than_stingy => "You trusted a useless bell more than one that worked."
    :some_faith => "A useless bell earned some of your faith."
    :not_fooled => "The generous bell didn't fool you."
    :blamed => "You blamed a bell that did nothing at all."
  }
}

// Says the same of some of a class, and follows their number.
pub table trust_label(trust: Trust, count: Int) -> Str {
  :more_than_stingy | _ => "trusted it more than the bell that worked"
  :some_faith       | _ => "gave it some faith"
  :not_fooled       | 1 => "wasn't fooled"
  :not_fooled       | _ => "weren't fooled"
  :blamed           | _ => "blamed it"
}

// Says why a line of a teacher's list wasn't counted.
pub fn reason_label(reason: Reason) -> Text {
  match reason {
    :no_link => "no link"
    :several_links => "more than one link"
    :does_not_open => "the link doesn't open"
    :same_report(line) => "the same report as line {line}"
  }
}
