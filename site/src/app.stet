import icons { Icon }
import widgets/dialog
import widgets/tooltips
import ./art/cast { Character, Portrait }
import ./art/props { Bell }
import ./classroom/own_class { OwnClass }
import ./classroom/shared_class { SharedClass }
import ./entrances { BackToGame }
import ./navigation
import ./playback
import ./report/report { Report }
import ./report/shared_report { NoReport, SharedReport }
import ./report/sharing { Sharing }
import ./rules/beats { Beat }
import ./rules/link
import ./rules/session { Session }
import ./screens/review { Review }
import ./screens/watch { Watch }
import ./sitting
import ./sound { BrowserSpeaker, Speaker }

with Speaker = BrowserSpeaker {}

// No handler or task counts an episode except by playing its beats. A shared report is replayed in
// a session of its own.
claim never uses Session.see_episode except [Beat.advance, link.replay]
claim never uses Beat.advance except [playback.advance]

// No answers are thrown away without a yes.
claim before sitting.start_over() { dialog.confirm returned true }

view Page() {
  <div class="page">
    <header class="masthead">
      <p class="name">
        <svg viewBox="-46 -4 92 92" aria-hidden="true"><Bell color="#e8764a"/></svg>
        "Does the Bell Work?"
      </p>
      match navigation.current {
        :own_class => <BackToGame/>
        :game => {
          <Progress turn={sitting.session.turn()}/>
          <Tools/>
        }
        else => {}
      }
    </header>
    <main class.from-the-top={navigation.current is :own_class}>
      match navigation.current {
        :report(code) => <SharedReport code={code}/>
        :own_class => <OwnClass/>
        :shared_class(code) => <SharedClass code={code}/>
        :mangled_report => <NoReport/>
        :game => <Game/>
      }
    </main>
    <dialog.ConfirmDialog/>
    <tooltips.Tooltips/>
  </div>
}

view Game() {
  match sitting.session.stage {
    :watching(_, seen) => <Watch earlier={sitting.session.verdicts} seen={seen}/>
    :reviewing => <Review verdicts={sitting.session.verdicts}/>
    :finished => {
      <Report session={sitting.session}/>
      <Sharing session={sitting.session} on.start_over={await ask_to_start_over()}/>
    }
  }
}

view Tools() {
  <button
    class="ghost icon"
    aria-label="Sound"
    data-tip="Sound"
    aria-pressed={sound.is_on}
    on.click={sound.toggle()}
  >
    <Icon name={if sound.is_on { icons.volume_2 } else { icons.volume_x }}/>
  </button>
  <button
    class="ghost icon"
    aria-label="Start over"
    data-tip="Start over"
    on.click={await ask_to_start_over()}
  >
    <Icon name={icons.rotate_ccw}/>
  </button>
}

fn ask_to_start_over() {
  playback.pause()
  is_sure = await dialog.confirm(
    "Start over with six new rats?",
    detail: "Your answers so far will be lost.",
    accept: "Yes, start over",
    is_destructive: true,
  )
  if is_sure { sitting.start_over() }
}

view Progress(turn: Int) {
  <ol class="progress" aria-label="The rats">
    for i, character in Character.all key i {
      <li class.waiting={i > turn} aria-current={if i == turn { "step" } else { "false" }}>
        <Portrait character={character}/>
        <span class="sr-only">{character.title}</span>
      </li>
    }
  </ol>
}
