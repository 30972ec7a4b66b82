// The street at dusk, with the queue of visitors and the house that they're calling at.
import ../music/visitors { visitor }
import ../state/door
import ./figures { Figure }
import ./house { House }

const queue_length = 8

pub view Street() {
  <svg
    class="street"
    viewBox="0 0 1280 240"
    role="img"
    aria-label="At the door: {visitor(door.at_the_bell).title}"
  >
    <Sky/>
    <Town/>
    <House/>
    <rect x="-1500" y="222" width="4280" height="18" fill="#2a2750"/>
    <Queue/>
  </svg>
}

// The backdrop runs well past the viewBox, to fill a wide window.
view Sky() {
  for star in 0..70 {
    <circle
      cx={star * 397 % 2600 - 660}
      cy={star * star * 13 % 130}
      r={0.6 + F64(star % 3) * 0.3}
      fill="#fff"
      opacity="0.45"
    />
  }
  <path d="M796 26a23 23 0 1 0 22 33a19 19 0 0 1-22-33z" fill="#ffe9b8"/>
}

view Town() {
  <defs>
    <pattern id="town" width="430" height="240" patternUnits="userSpaceOnUse">
      <g fill="#3a2f66">
        <path d="M0 222v-62l42-30 20 14v-12h9v19l13 9v62zM150 222v-74l16-22h60l16 22v74zM262 222v-54l38-26 38 26v54z"/>
        <path d="M114 222v-26a25 27 0 1 1 6 0v26zM356 222l28-92 28 92z"/>
      </g>
      <path
        d="M20 168h10v12h-10zM168 156h10v12h-10zM212 156h10v12h-10zM295 166h10v12h-10z"
        fill="#ffc75f"
        opacity="0.55"
      />
    </pattern>
    <pattern id="fence" width="16" height="240" patternUnits="userSpaceOnUse">
      <path d="M3 222v-26l5-6 5 6v26zM0 202v4h3v-4zM13 202v4h3v-4z" fill="#504585"/>
    </pattern>
  </defs>
  <rect x="-1500" width="4280" height="240" fill="url(#town)"/>
  <rect x="-1500" width="4280" height="240" fill="url(#fence)"/>
}

// Each visitor keeps an element as the queue moves up, so a CSS transition does the walking.
view Queue() {
  for number in max(door.at_the_bell - 1, 0)..door.at_the_bell + queue_length {
    place = number - door.at_the_bell
    <g
      class="visitor"
      class.inside={place < 0}
      class.ringing={place == 0 and door.is_ringing}
      style.--place={place}
    >
      <ellipse rx="24" ry="4" fill="#0004"/>
      <g class="body" class.walking={door.at_the_bell > 0} key={place}>
        <Figure who={visitor(number)}/>
      </g>
    </g>
  }
}
