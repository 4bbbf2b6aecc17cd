// The end of the player's own report: a link to send, and another go.
import ../entrances { ForTeachers }
import ../link_field { LinkField }
import ../rules/address
import ../rules/link
import ../rules/session { Session }

pub view Sharing(session: Session, on.start_over) {
  <section class="sharing">
    <h2>"Show a teacher, or a skeptic"</h2>
    <p class="lead">
      "This link holds your whole report, and nothing is sent anywhere until you send it. "
      "Six answers make a sketch and not a measurement, so try again and see whether it holds."
    </p>
    <p class="keep">"Closing this tab loses your report, unless you keep the link."</p>
    <LinkField label="Link to this report" ending={address.report_ending(link.code_for(session))}>
      <button class="primary" on.click={on.start_over()}>"Try six new rats"</button>
    </LinkField>
    <ForTeachers/>
  </section>
}
