// What a finished session says about its player.
import ../rules/session { Session }
import ./diagnosis { Diagnosis }
import ./faith { Faith }

pub view Report(session: Session) {
  <div class="report">
    <Diagnosis verdicts={session.verdicts}/>
    <Faith session={session}/>
  </div>
}
