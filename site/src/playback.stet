// Plays a rat's episodes a beat at a time. A pause keeps its beat, so none is shown twice or lost.
import router
import ./rules/beats { Beat }
import ./sitting
import ./sound

pub table Pace | title: Str | percent: Int {
  slow         | "Slow"     | 170
  brisk        | "Brisk"    | 100
  fast         | "Fast"     | 65
}

type Mode = unstarted | playing | stepping | paused

pub var pace = Pace.brisk
var beat = Beat.rest
var beat_began = Clock.monotonic()
var mode = Mode.unstarted

// After a reload, a rat that's half watched is paused.
pub live has_started =
  @mode != :unstarted or (sitting.session.stage is :watching(_, seen) and seen > 0)

pub live is_playing = @mode == :playing
pub live is_over = @beat == :rest and beats.upcoming(sitting.session) is none
pub live on_show = @beat.on_show(sitting.session)
pub live pose = @beat.pose(sitting.session)
live beat_length = length(@beat) * @pace.percent / 100

pub fn set_pace(chosen: Pace) { @pace = chosen }

pub fn play() {
  sound.wake()
  @mode = :playing
}

pub fn pause() {
  if @has_started { @mode = :paused }
}

// Plays on to the next outcome, and holds it there. An outcome that has had its time goes at once.
pub fn step() {
  sound.wake()
  if @beat == :outcome and Clock.monotonic() - @beat_began >= @beat_length { advance() }
  @mode = :stepping
}

// A treat stays for just as long as an empty dish, and a ring for as long as a silence.
table length(of: Beat) -> Duration {
  :rest    => 160ms
  :action  => 300ms
  :outcome => 490ms
}

fn advance() {
  @beat = sitting.advance(@beat)
  @beat_began = Clock.monotonic()
  if @beat == :action and @pose.rings == true { sound.ring() }
  if @pose.is_fed == true { sound.plop() }
  if @beat == :outcome and @mode == :stepping { @mode = :paused }
}

task rewind_for_each_rat {
  restart on sitting.session.seed, sitting.session.verdicts.size

  (@beat, @mode) = (:rest, :unstarted)
}

task keep_time {
  run while (@mode is :playing | :stepping) and not @is_over

  loop {
    await sleep(@beat_length)
    advance()
  }
}

// An episode that plays in a hidden tab hasn't been shown to anyone.
task pause_when_hidden {
  loop {
    await Window.wait_for(["visibilitychange"])
    if not Window.is_visible() { pause() }
  }
}

// Back can lead to a shared report or the class page, which covers the box.
task pause_when_leaving {
  restart on router.url

  pause()
}
