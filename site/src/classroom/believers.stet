// How far the class trusted the useless bell.
import ../rules/summary { Summary }
import ../rules/tally
import ../rules/trust { Trust }
import ../words
import ./dot_chart { DotChart }

pub view Believers(reports: List<Summary>) {
  <section class="believers">
    <h2>"Faith in a useless bell"</h2>
    <ul class="trust-counts">
      for trust in Trust.all {
        count = tally.with_trust(reports, trust)
        <li class="sheet">
          <b class="you">"{count}"</b>
          " {words.trust_label(trust, count)}"
        </li>
      }
    </ul>
    <DotChart useless={reports.map(it => it.useless)} stingy={reports.map(it => it.stingy)}/>
  </section>
}
