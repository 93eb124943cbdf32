// What the player is told when a save doesn't come back whole.
import ./damage { Damage }

pub view DamageNotice(damage: Damage) {
  <p class="damage alert warning" role="alert">{damage.notice()}</p>
}
