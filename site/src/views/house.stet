// The front of the house: its door, the bell push, and the chimes that swing as they're struck.
import ../music/notes { pitch_count }
import ../state/bell
import ../state/door
import ../state/player
import ../state/spotlight

const trim: Literal = "#ead9c4"
const lamplight: Literal = "#ffd98a"
const slate: Literal = "#221d42"

pub view House() {
  <Wall/>
  <Door/>
  <Chimes/>

  // The panel below has the same button, for the keyboard and for screen readers.
  <g class="push" role="presentation" class.pressed={door.is_ringing} on.click={door.ring()}>
    <circle class="halo" cx="986" cy="162" r="20"/>
    <rect x="978" y="149" width="16" height="26" rx="7" fill="#f2c063"/>
    <circle cx="986" cy="162" r="4.5" fill="#fffaf0" stroke="#9a6b1f"/>
  </g>
}

view Wall() {
  <defs>
    <pattern id="bricks" width="32" height="22" patternUnits="userSpaceOnUse">
      <rect width="32" height="22" fill="#6b3c55"/>
      <path d="M0 1h32M0 12h32M8 1v11M24 12v11" stroke="#5c324c" stroke-width="1.5"/>
    </pattern>
    <radialGradient id="glow">
      <stop offset="0" stop-color={lamplight} stop-opacity="0.5"/>
      <stop offset="1" stop-color={lamplight} stop-opacity="0"/>
    </radialGradient>
  </defs>
  <rect x="880" y="20" width="540" height="202" fill="url(#bricks)"/>
  <path d="M852 30l34-32h528l34 32z" fill={slate}/>
  <path d="M852 31h596" stroke={trim} stroke-width="4"/>
  <circle cx="966" cy="80" r="100" fill="url(#glow)"/>
  <path d="M956 68h20l-3 26h-14z" fill={lamplight} stroke={slate} stroke-width="2.5"/>
  <path d="M966 35v24l-13 9h26l-13-9" fill={slate} stroke={slate} stroke-width="2.5"/>
  <path
    d="M1310 76h70v84h-70zM1345 76v84M1310 118h70"
    fill={lamplight}
    stroke={trim}
    stroke-width="5"
  />
  <path
    d="M1112 222a20 20 0 0 1 24-26a25 25 0 0 1 44-2a22 22 0 0 1 38 4a20 20 0 0 1 30 24z"
    fill="#28605c"
  />
}

view Door() {
  <path d="M1004 222V92a44 44 0 0 1 88 0V222" fill={lamplight} stroke={trim} stroke-width="7"/>
  <path d="M1004 90h88M1048 90V50M1048 90l-29-29M1048 90l29-29" stroke={trim} stroke-width="3"/>

  // A new key starts the swing again, for each visitor who goes in.
  <g class="leaf" class.swinging={door.at_the_bell > 0} key={door.at_the_bell}>
    <rect x="1007" y="92" width="82" height="130" fill="#1f8580"/>
    <path
      d="M1018 104h24v46h-24zM1054 104h24v46h-24zM1018 176h24v36h-24zM1054 176h24v36h-24z"
      stroke="#16635f"
      stroke-width="3"
    />
    <path d="M1038 163h20M1016 163h0.1" stroke="#f2c063" stroke-width="7"/>
    if bell.current is none {
      <g class="sign" transform="rotate(-5 1048 128)">
        <rect x="1016" y="108" width="64" height="40" rx="3" fill="#fffaf0"/>
        <text x="1048" y="124">"No tune."</text>
        <text x="1048" y="140">"Knock!"</text>
      </g>
    }
  </g>
}

view Chimes() {
  <g class="ink-{spotlight.sounding_ink.name}">
    for pitch in 0..pitch_count {
      <g transform="translate({1122 + pitch * 12} 52)">
        <g class="chime" class.struck={player.sounding?.pitch == pitch} data-pitch={pitch}>
          <path d="M0 0v12" stroke={trim}/>
          <rect x="-3.5" y="12" width="7" height={108 - pitch * 5} rx="2"/>
        </g>
      </g>
    }
  </g>
  <path d="M1114 50h148M1130 36v14M1246 36v14" stroke={slate} stroke-width="6"/>
}
