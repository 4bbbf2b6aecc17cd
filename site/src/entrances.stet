// The links that lead to the tab's own game, and to its own class.
import ./rules/address

pub view Invitation() {
  <a class="button primary" href={address.to_game}>"Play it yourself"</a>
}

pub view BackToGame() {
  <a class="button" href={address.to_game}>"Back to the game"</a>
}

pub view ForTeachers() {
  <a class="muted" href={address.to_own_class}>"For teachers"</a>
}
