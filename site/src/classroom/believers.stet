// How far the class trusted the useless bell.
import ../rules/summary { Summary }
import ../rules/tally
import ../rules/trust { Trust }
import ./dot_chart { DotChart }

table label(trust: Trust) -> Str {
  :more_than_stingy => "trusted it more than the bell that worked"
  :some_faith       => "gave it some faith"
  :not_fooled       => "weren't fooled"
  :blamed           => "blamed it"
}

pub view Believers(reports: List<Summary>) {
  <section class="believers">
    <h2>"Faith in a useless bell"</h2>
    <ul class="trust-counts">
      for trust in Trust.all {
        count = tally.with_trust(reports, trust)
        <li class="sheet">
          <b class="you">"{count}"</b>
          " {if trust == :not_fooled and count == 1 { "wasn't fooled" } else { label(trust) }}"
        </li>
      }
    </ul>
    <DotChart useless={reports.map(it => it.useless)} stingy={reports.map(it => it.stingy)}/>
  </section>
}
