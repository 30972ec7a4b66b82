// The visitors' portraits. Each stands at the origin, faces right, and is about 100 units tall.
import ../music/visitors { Visitor }

const dark: Literal = "#221f3d"
const white: Literal = "#f6f3ff"
const red: Literal = "#ef6f6c"
const orange: Literal = "#ffa23e"

pub view Figure(who: Visitor) {
  match who {
    :postie => <Postie/>
    :grandma => <Grandma/>
    :goose => <Goose/>
    :robot => <Robot/>
    :kid => <Kid/>
    :ghost => <Ghost/>
    :chef => <Chef/>
    :snowman => <Snowman/>
    :astronaut => <Astronaut/>
  }
}

view Person(coat: Literal, skin: Literal, legs: Literal = "#8581b8") {
  <path d="M-7-26V-3h4M7-26V-3h4" stroke={legs} stroke-width="7"/>
  <rect x="-17" y="-66" width="34" height="44" rx="14" fill={coat}/>
  <circle cy="-78" r="15" fill={skin}/>
  <Face y={-78}/>
}

view Face(y: Int) {
  <g transform="translate(0 {y})" stroke={dark}>
    <path d="M1-1v1M10-1v1" stroke-width="3"/>
    <path d="M2 6q4 3 7 0" stroke-width="1.5"/>
  </g>
}

// It hangs from the shoulder, and swings up to press the bell.
view Arm(color: Literal) {
  <g transform="translate(7 -56)">
    <path class="arm" d="M0 0v26" stroke={color} stroke-width="8"/>
  </g>
}

view Postie() {
  <Person coat="#4f8fe0" skin="#c98d63"/>
  <path d="M-15-85q1-13 15-13t14 9l9 4z" fill="#3569b5"/>
  <path d="M10-63l-22 24" stroke="#8a5a36" stroke-width="3"/>
  <rect x="-23" y="-50" width="15" height="11" rx="1" fill={white} transform="rotate(-12 -15 -45)"/>
  <rect x="-27" y="-43" width="24" height="19" rx="4" fill="#b57a48"/>
  <Arm color="#3569b5"/>
}

view Grandma() {
  <circle cx="-11" cy="-94" r="7" fill="#cfcbe3"/>
  <Person coat="#c07ad6" skin="#f3c9a8"/>
  <path d="M-17-42l-5 28h44l-5-28z" fill="#c07ad6"/>
  <path d="M-15-73q-4-20 15-21q11 0 14 9q-17-2-21 12z" fill="#e4e1f2"/>
  for x in [1, 10] { <circle cx={x} cy="-78" r="4.5" stroke={dark}/> }
  <path d="M12-30q0-7 7-7t7 7V-1" stroke="#b57a48" stroke-width="3"/>
  <Arm color="#9b58b3"/>
}

view Goose() {
  <path d="M-6-18V-2h7M5-18V-2h7" stroke={orange} stroke-width="3"/>
  <path d="M-32-44q14 6 30 1t22 9q-2 19-22 19t-30-29z" fill={white}/>
  <path d="M14-34q-6-16 1-32" stroke={white} stroke-width="11"/>
  <path d="M23-72l14 5-14 4z" fill={orange}/>
  <circle cx="17" cy="-68" r="8" fill={white}/>
  <circle cx="19" cy="-70" r="1.6" fill={dark}/>
  <path d="M-17-34q9 12 22 2" stroke="#c5c1de" stroke-width="2"/>
  <path d="M4-54l16 8v-8l-16 8z" fill={red}/>
}

view Robot() {
  <path d="M-8-24V-3h5M8-24V-3h5M0-60v-10" stroke="#7c8aa8" stroke-width="7"/>
  <path d="M0-90v-11" stroke="#7c8aa8" stroke-width="2"/>
  <circle cy="-103" r="4" fill={red}/>
  <rect x="-19" y="-63" width="38" height="41" rx="6" fill="#a9b8d4"/>
  <rect x="-16" y="-92" width="34" height="26" rx="6" fill="#a9b8d4"/>
  <rect x="-7" y="-88" width="22" height="18" rx="4" fill="#5fe0bd"/>
  <Face y={-81}/>
  <path d="M-12-52h8M-12-46h8M-12-40h8" stroke="#7c8aa8" stroke-width="2"/>
  <Arm color="#7c8aa8"/>
}

view Kid() {
  <path d="M-10-32q-14-22-11-54" stroke={white}/>
  <ellipse cx="-21" cy="-98" rx="12" ry="14" fill={red}/>
  <g transform="translate(5 0) scale(0.78)">
    <Person coat="#ffc75f" skin="#a66d47"/>
    <path d="M-15-74q-9-8-3-15q1-11 12-9q9-5 15 2q8 1 6 10q-19-3-23 12z" fill="#47291f"/>
    <Arm color="#e09f2d"/>
  </g>
}

view Ghost() {
  <path d="M-22-10V-66a22 22 0 0 1 44 0V-10l-7-7-8 7-7-7-7 7-8-7z" fill={white} opacity="0.85"/>
  <Face y={-69}/>
  <path d="M-15-86h30v-4h-6v-17h-18v17h-6z" fill="#7a5fc7"/>
  <Arm color={white}/>
}

view Chef() {
  <Person coat={white} skin="#e8b48c"/>
  <path d="M-13-86v-9a8 8 0 0 1 4-14a10 10 0 0 1 18 0a8 8 0 0 1 4 14v9z" fill={white}/>
  <path d="M-10-65h22l-9 9z" fill={red}/>
  <Arm color="#cfcbe3"/>
  for y in [-44, -37] {
    <rect x="-8" y={y} width="38" height="6" rx="1" fill="#e0a868"/>
  }
  <path d="M6-41h10M6-34h10" stroke="#c4413d" stroke-width="2"/>
}

view Snowman() {
  <g fill={white}><circle cy="-22" r="22"/><circle cy="-52" r="17"/><circle cy="-78" r="14"/></g>
  <Face y={-80}/>
  <path d="M6-79l17 3-17 2z" fill={orange}/>
  <path d="M-11-66h22M-9-66l-5 16" stroke="#39b393" stroke-width="6"/>
  <path d="M-13-86q4-19 25-1z" fill={red}/>
  <circle cx="-4" cy="-98" r="4" fill={white}/>
  <Arm color="#b57a48"/>
}

view Astronaut() {
  <rect x="-27" y="-63" width="16" height="32" rx="4" fill="#a9b8d4"/>
  <Person coat={orange} skin="#b57a52" legs={white}/>
  <circle cy="-79" r="19" fill="#7bbcff44" stroke={white} stroke-width="4"/>
  <Arm color={white}/>
}
