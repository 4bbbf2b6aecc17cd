// What a finished session says about its player.
import ../rules/session { Session }
import ./diagnosis { Diagnosis }
import ./faith { Faith }
import ./lineup { Lineup }
import ./record { Record }

pub view Report(session: Session) {
  <div class="report">
    <Diagnosis verdicts={session.verdicts}/>
    <Faith session={session}/>
    <Lineup verdicts={session.verdicts}/>
    <Record session={session}/>
  </div>
}
