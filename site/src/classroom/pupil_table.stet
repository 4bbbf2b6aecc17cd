// Each counted pupil, with a link to their report.
import fields { Fields }
import extra/data_table { Query }
import ../rules/address
import ../rules/roll { Pupil }
import ../words

data Row {
  line: Int,
  name: Text,
  is_name_repeated: Bool,
  habits: Text,
  useless: Int,
  stingy: Int,
  code: Text,
}

Row is Fields

pub view PupilTable(pupils: List<Pupil>, has_names: Bool, edit sort: Text) {
  live rows = pupils.map(row_for)
  live query = Query { sort: @sort, page_size: pupils.size }
  live table = data_table.table(
    @rows,
    row => row.code,
    columns().filter(column => has_names or column.field != "name"),
    @query,
    default_sort: "line",
    on.query: @sort = value.sort,
  )

  <section class="pupils">
    <h2>"Pupils"</h2>
    <div class="sheet">
      <data_table.Table table={@table} label="Pupils">
        view cell(row, field) {
          match field {
            "name" => {
              // A browser sends away the text that it translates.
              <b class="name" translate="no">{row.name}</b>
              if row.is_name_repeated { " "<span class="badge warning">"Name repeated"</span> }
            }
            "useless" => <b class="you">{words.signed(row.useless)}</b>
            "stingy" => <b class="you">{words.signed(row.stingy)}</b>
            "code" => <a
              href={address.to_report(row.code)}
              aria-label="Open the report on line {row.line}"
            >
              "Open"
            </a>
            else => "{@table.cell_text(row, field)}"
          }
        }
      </data_table.Table>
    </div>
  </section>
}

fn columns() -> List<data_table.Column> {
  [
    data_table.column("line", "Line", numeric: true),
    data_table.column("name", "Name", cell_class: "wrap"),
    data_table.column("habits", "Habits given", cell_class: "wrap"),
    data_table.column("useless", "Useless bell", numeric: true),
    data_table.column("stingy", "Stingy bell", numeric: true),
    data_table.column("code", "Report", sortable: false),
  ]
}

fn row_for(pupil: Pupil) -> Row {
  titles = pupil.report.habits.map(habit => "{habit.title}")
  Row {
    line: pupil.line,
    name: pupil.name,
    is_name_repeated: pupil.is_name_repeated,
    habits: if titles.is_empty() { "None" } else { words.listed(titles, "or") },
    useless: pupil.report.useless,
    stingy: pupil.report.stingy,
    code: pupil.report.code,
  }
}
