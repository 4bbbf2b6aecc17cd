// Every rat's counts, for anyone who wants to check the sums.
import fields { Fields }
import extra/data_table
import ../art/cast { Character, Portrait, character_for }
import ../rules/casting { stingy_turn, useless_turn }
import ../rules/piles { Episode }
import ../rules/session { Session }
import ../words

data Row {
  rat: Character,
  bell_treat: Int,
  bell_nothing: Int,
  silence_treat: Int,
  silence_nothing: Int,
  effect: Int,
  rating: Int,
  purpose: Text,
}

Row is Fields

pub view Record(session: Session) {
  live rows = List.filled_by(session.verdicts.size, turn => row_for(session, turn))
  live table = data_table.table(@rows, row => "{row.rat.name}", columns())

  <section class="record">
    <h2>"Check the sums"</h2>
    <p class="lead">
      "The true effect is the percentage of rings that a treat followed, less the percentage of "
      "silences. It comes from the very episodes that you saw, with nothing rounded."
    </p>
    <div class="sheet">
      <data_table.Table table={@table} label="The six rats">
        view cell(row, field) {
          match field {
            "rat" => <span class="rat"><Portrait character={row.rat}/>{row.rat.title}</span>
            "effect" => <b class="truth">{words.signed(row.effect)}</b>
            "rating" => <b class="you">{words.signed(row.rating)}</b>
            "purpose" => <span class="purpose">{row.purpose}</span>
            else => "{@table.cell_text(row, field)}"
          }
        }
      </data_table.Table>
    </div>
  </section>
}

fn columns() -> List<data_table.Column> {
  var all: List<data_table.Column> = [data_table.column("rat", "Rat")]
  for pile in Episode.all {
    all.push(data_table.column(pile.name, pile.label, numeric: true))
  }

  all.push(data_table.column("effect", "True effect", numeric: true))
  all.push(data_table.column("rating", "You said", numeric: true))
  all.push(data_table.column("purpose", "Picked", sortable: false))
  all
}

fn row_for(session: Session, turn: Int) -> Row {
  verdict = session.verdicts[turn]
  piles = verdict.rat.piles
  Row {
    rat: character_for(turn),
    bell_treat: piles.bell_treat,
    bell_nothing: piles.bell_nothing,
    silence_treat: piles.silence_treat,
    silence_nothing: piles.silence_nothing,
    effect: verdict.rat.effect(),
    rating: verdict.rating,
    purpose: purpose(session, turn),
  }
}

fn purpose(session: Session, turn: Int) -> Text {
  if turn == useless_turn(session.seed) { return "as the generous, useless bell" }
  if turn == stingy_turn(session.seed) { return "as the stingy bell that works" }
  words.purpose(session.verdicts[..turn])
}
