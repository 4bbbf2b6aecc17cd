// The end of the player's own report: a link to send, and another go.
import browser
import icons { Icon }
import ../classroom/entrance { ForTeachers }
import ../rules/link
import ../rules/session { Session }

pub view Sharing(session: Session, on.start_over) {
  var page_address = "{window.location.origin}{window.location.pathname}"
  var notice = ""
  live address = "{@page_address}?report={link.code_for(session)}"

  fn copy_link() {
    is_copied = await Clipboard.write(@address)
    @notice = if is_copied {
      "Copied."
    } else {
      "This browser wouldn't copy it. Select it by hand."
    }
  }

  <section class="sharing">
    <h2>"Show a teacher, or a skeptic"</h2>
    <p class="lead">
      "This link holds your whole report, and nothing is sent anywhere until you send it. "
      "Six answers make a sketch and not a measurement, so try again and see whether it holds."
    </p>
    <p class="keep">"Closing this tab loses your report, unless you keep the link."</p>
    <div class="row">
      <input readonly aria-label="Link to this report" value={@address}/>
      <button on.click={await copy_link()}><Icon name={icons.link}/>"Copy link"</button>
      <button class="primary" on.click={on.start_over()}>"Try six new rats"</button>
    </div>
    <p class="muted" role="status">{@notice}</p>
    <ForTeachers/>
  </section>
}
