// What can be wrong with a save, and what the player is told of it.

pub type Damage = unreadable | cut_short(held: Size, back: Size)

pub view DamageNotice(damage: Damage) {
  <p class="damage alert warning" role="alert">{damage.notice()}</p>
}

fn Damage.notice(self) -> Text {
  match self {
    :unreadable => "Your save couldn't be read, so this is a new game."
    :cut_short(held, back) => "Your save is damaged. It holds {years(held)}, and {back} came back."
  }
}

// What adopting a budget would cost.
pub fn Damage.loss(self) -> Text {
  match self {
    :unreadable => "Your save couldn't be read. Whatever it holds would be lost for good."
    :cut_short(held, back) =>
      "{years(held - back)} would be lost for good. Only {back} of {held} came back."
  }
}

fn years(count: Size) -> Text { count.with_noun("year", "years") }
