// The screen on which a rat is introduced and watched.
import icons { Icon }
import ../art/cast { Character, character_for }
import ../art/scene { Scene }
import ../entrances { ForTeachers }
import ../playback { Pace }
import ../rules/casting { opener_count }
import ../rules/habits { Habit }
import ../rules/piles { episodes_per_rat }
import ../rules/session { rats_per_session }
import ../rules/suspects { Verdict }
import ../sitting
import ../words
import ./rating { Rating }

pub view Watch(earlier: List<Verdict>, seen: Int) {
  live turn = earlier.size
  live character = character_for(@turn)

  <div class="bench" class.under-way={playback.has_started and not playback.is_over}>
    <div class="box">
      <div class="exhibit"><Scene character={@character} pose={playback.pose}/></div>
      <Deck seen={seen}/>
    </div>
    <section class="panel">
      <p class="eyebrow">"Rat {@turn + 1} of {rats_per_session}"</p>
      if playback.is_over {
        <Rating character={@character} on.rate={sitting.rate(value)}/>
      } else if playback.has_started {
        <Controls character={@character} seen={seen}/>
      } else {
        if @turn == 0 {
          <Welcome character={@character}/>
        } else {
          <Introduction character={@character} earlier={earlier}/>
        }
        <button class="primary large" autofocus on.click={start()}>
          <Icon name={icons.play}/>
          "Watch {@character.title}"
        </button>
        if @turn == 0 { <ForTeachers/> }
      }
    </section>
  </div>
}

// Each episode goes onto the deck face down, so there's nothing to count afterward.
view Deck(seen: Int) {
  <svg class="deck" viewBox="0 0 640 22" aria-hidden="true">
    for card in 0..episodes_per_rat {
      <rect class.dealt={card < seen} x={2 + 16 * card} y="2" width="12" height="18" rx="2.5"/>
    }
  </svg>
}

view Welcome(character: Character) {
  <h1>"Cause, or coincidence?"</h1>
  <p class="lead">
    "{character.title} sometimes rings the bell. A treat sometimes drops. Watch "
    "{episodes_per_rat} quick episodes, then say whether ringing helps, hurts or does nothing."
  </p>
  <p class="muted">
    "Don't count: go by your impression. Six rats and five minutes from now, you'll see which "
    "evidence you've been ignoring."
  </p>
}

view Introduction(character: Character, earlier: List<Verdict>) {
  <h1>"Meet {character.title}"</h1>
  <p class="lead">"A new rat has a new bell. Does this one help, hurt or do nothing?"</p>
  if earlier.size >= opener_count {
    <div class="suspects">
      <p>"Which kind of judge are you? So far:"</p>
      // These are only names, since the habits' rules would coach the answers to come.
      <ul>
        for habit in Habit.all {
          <li>
            if suspects.still_fits(habit, earlier) {
              <b>{habit.title}</b>
            } else {
              <s>{habit.title}</s><span class="sr-only">" is ruled out"</span>
            }
          </li>
        }
      </ul>
      <p>"Later answers can bring back a habit that's been struck out."</p>
      <p class="purpose">"{character.title} was picked {words.purpose(earlier)}."</p>
    </div>
  }
}

// On a phone, the button may have been scrolled to, with the box out of sight above it.
fn start() {
  Window.scroll("html", 0, 0)
  playback.play()
}

view Controls(character: Character, seen: Int) {
  <h1>"Watch {character.title}"</h1>
  <p class="lead counter">"{seen} of {episodes_per_rat} episodes seen"</p>
  <p class="sr-only" role="status">{playback.on_show?.label else ""}</p>
  <div class="row">
    <button
      class="primary toggle"
      autofocus
      on.click={if playback.is_playing { playback.pause() } else { playback.play() }}
    >
      <Icon name={if playback.is_playing { icons.pause } else { icons.play }}/>
      if playback.is_playing { "Pause" } else { "Resume" }
    </button>
    <button on.click={playback.step()}><Icon name={icons.step_forward}/>"Step"</button>
  </div>
  <div class="segmented" role="group" aria-label="Pace">
    for pace in Pace.all {
      <button aria-pressed={pace == playback.pace} on.click={playback.set_pace(pace)}>
        {pace.title}
      </button>
    }
  </div>
}
