// The head of a household, with a hand to raise.
import ./rules/family { Family }

pub view Portrait(family: Family, year: Size, is_yes: Bool) {
  live head = family.head(year)
  live look = Int(family) + @head.name.size

  <svg
    class="portrait cloth-{@look % 6} skin-{Int(family) % 3}"
    class.raised={is_yes}
    viewBox="0 0 44 48"
    aria-hidden="true"
  >
    <g class="arm">
      <path class="sleeve" d="M33 42L38 29V15"/>
      <ellipse class="skin" cx="38" cy="9" rx="3.6" ry="4.8"/>
    </g>
    <path class="robe" d="M2 48C2 37 9 32 19 32S36 37 36 48Z"/>
    match @head.dress {
      :scarf => {
        <path
          class="wrap"
          d="M8 21C8 5 30 5 30 21C30 27 29 31 31 35C25 42 13 42 7 35C9 31 8 27 8 21Z"
        />
        <ellipse class="skin" cx="19" cy="22.5" rx="7.2" ry="8.2"/>
        <path class="coins" d="M12 16Q19 11 26 16"/>
      }
      :turban => {
        <ellipse class="skin" cx="19" cy="23" rx="8" ry="9.5"/>
        if @look % 2 == 0 {
          <path class="beard" d="M11 24C11 39 27 39 27 24C25 32 13 32 11 24Z"/>
        }
        <path
          class="turban"
          d="M9.5 21C5 5 33 5 28.5 21Q24 17 19 16.5Q14 17 9.5 21ZM19 16.5L26 11"
        />
      }
    }
    <path class="features" d="M16 21.5v.6M22 21.5v.6"/>
    <path
      class="features"
      d={if is_yes { "M16.5 26q2.5 2.4 5 0" } else { "M16.8 27.4q2.2 -1.2 4.4 0" }}
    />
  </svg>
}
