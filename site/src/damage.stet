// What can be wrong with a save, and what the player is told of it.

pub type Damage = unreadable | cut_short(held: Size, played: Size)

pub view DamageNotice(damage: Damage) {
  <p class="damage alert warning" role="alert">
    match damage {
      :unreadable => "Your save couldn't be read, so this is a new game."
      :cut_short(
        held, played,
      ) => "Your save is damaged. It holds {years(held)}, and {played} came back."
    }
  </p>
}

// What adopting a budget would cost.
pub fn Damage.loss(self) -> Text {
  match self {
    :unreadable => "Your save couldn't be read. Whatever it holds would be lost for good."
    :cut_short(held, played) => "{years(held - played)} would be lost for good. Your save holds {held}, and {played} came back."
  }
}

fn years(count: Size) -> Text { count.with_noun("year", "years") }
