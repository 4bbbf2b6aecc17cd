// What one report says, cut down to the findings that a class's page adds up.
import ./casting { stingy_turn, useless_turn }
import ./habits { Habit, Pull }
import ./link
import ./piles { Effect, Episode }
import ./suspects

pub data Summary {
  code: Text,
  // These are the ratings of the generous, useless bell and of the stingy one that works.
  useless: Effect,
  stingy: Effect,
  // These are in the report's order. There are none if no habit explains the answers.
  habits: List<Habit>,
  // There's one for each of Episode.all, and none stands for "Can't tell".
  pulls: List<Pull?>,
} where pulls.size == Episode.all.size

pub fn summarize(code: Str) -> Summary? {
  claim match link.replay(code) {
    none => result is none
    some(session) => result is some(found)
      and found.code == code
      and found.useless == session.verdicts[useless_turn(session.seed)].rating
      and found.stingy == session.verdicts[stingy_turn(session.seed)].rating
      and found.pulls == Episode.all.map(pile => suspects.attention(pile, session.verdicts))
      and every habit: Habit {
        found.habits.has(habit)
          == (suspects.is_explained(session.verdicts)
            and suspects.still_fits(habit, session.verdicts))
      }
  }

  session = try link.replay(code)
  verdicts = session.verdicts
  Summary {
    code,
    useless: verdicts[useless_turn(session.seed)].rating,
    stingy: verdicts[stingy_turn(session.seed)].rating,
    habits: if suspects.is_explained(verdicts) { suspects.fitting(verdicts) } else { [] },
    pulls: Episode.all.map(pile => suspects.attention(pile, verdicts)),
  }
}

// Remembers each code that's been tried, since a whole class is too slow to replay at every key.
pub type Shelf { tried: Map<Text, Summary?> }
  claim every code, found in @tried { found == summarize(code) }

pub fn Shelf.new() -> Shelf { Shelf { tried: Map() } }

pub fn Shelf.open(edit self, code: Str) -> Summary? {
  claim result == summarize(code)

  if @tried.get(code) is some(known) { return known }
  found = summarize(code)
  @tried[code] = found
  found
}
