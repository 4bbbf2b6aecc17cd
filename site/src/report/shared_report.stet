// Shows a report that came by a link. It leaves this tab's own session alone.
import ../entrances { ForTeachers, Invitation }
import ../rules/link
import ./report { Report }

pub view SharedReport(code: Str) {
  live found = link.replay(code)

  if @found is some(session) {
    <aside class="sheet">
      <p>
        "This is a shared report, so “you” is whoever played. It gives the game away, so play first."
      </p>
      <div class="row"><ForTeachers/><Invitation/></div>
    </aside>
    <Report session={session}/>
  } else {
    <NoReport/>
  }
}

pub view NoReport() {
  <section class="panel">
    <h1>"That link doesn't hold a report."</h1>
    <p class="lead">
      "It may have been cut short, or made by an earlier version of the page. "
      "Ask for it again, or meet the rats yourself."
    </p>
    <Invitation/>
  </section>
}
