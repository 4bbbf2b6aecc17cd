import ./art/cast { Character, Portrait }
import ./art/props { Bell }
import ./report/report { Report }
import ./screens/review { Review }
import ./screens/watch { Watch }
import ./sitting

view Page() {
  <div class="page">
    <header class="masthead">
      <p class="name">
        <svg viewBox="-46 -4 92 92" aria-hidden="true"><Bell color="#e8764a"/></svg>
        "Does the Bell Work?"
      </p>
      <Progress turn={sitting.session.turn()}/>
    </header>
    <main>
      match sitting.session.stage {
        :watching(_, seen) => <Watch earlier={sitting.session.verdicts} seen={seen}/>
        :reviewing => <Review verdicts={sitting.session.verdicts}/>
        :finished => <Report session={sitting.session}/>
      }
    </main>
  </div>
}

view Progress(turn: Int) {
  <ol class="progress" aria-label="The rats">
    for i, character in Character.all key i {
      <li class.waiting={i > turn} aria-current={if i == turn { "step" } else { "false" }}>
        <Portrait character={character}/>
        <span class="sr-only">{character.title}</span>
      </li>
    }
  </ol>
}
