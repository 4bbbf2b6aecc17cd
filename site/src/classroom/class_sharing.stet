// The link to the teacher's class, which follows each edit of the list.
import ../link_field { LinkField }
import ../rules/address
import ../rules/class_link
import ../rules/roll { Roll }

pub view ClassSharing(roll: Roll) {
  live code = class_link.code_for(roll)

  <div class="class-link">
    <p><b>"Link to this class"</b></p>
    <p class="muted">
      "It holds these figures, and no names. If you change the list, copy it again."
    </p>
    // The key takes "Copied." away once the clipboard's link is out of date.
    <LinkField key={@code} label="Link to this class" ending={address.class_ending(@code)}/>
  </div>
}
