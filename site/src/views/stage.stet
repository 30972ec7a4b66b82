// The panel that shows the bell's tune, or says that there is none.
import icons { Icon }
import ../audio/download { save_sound }
import ../audio/synth { Sound, Voice }
import ../music/memory { Occasion }
import ../state/bell
import ../state/door
import ../state/owner
import ../state/player
import ./score { Legend, Score }
import ./stumped { Stumped }

pub view Stage() {
  <section class="panel stage" aria-label="The bell's tune" tabindex="-1">
    <header>
      if bell.occasion is some(occasion) {
        <hgroup><h2>{heading(occasion)}</h2><p class="tally">{tally(occasion)}</p></hgroup>
      } else {
        <h2 role="alert">"No tune qualifies"</h2>
      }
      <RingButtons/>
    </header>
    if bell.current is some(shown) {
      <Score shown={shown}/>
      <Legend/>
      <footer>
        <button class="ghost small" on.click={player.perform(:replay(shown.notes), shown)}>
          <Icon name={icons.play}/>"Listen"
        </button>
        <button class="ghost small" on.click={save_sound(shown, owner.sound)}>
          <Icon name={icons.download}/>"Save sound"
        </button>
        <SoundControls/>
      </footer>
    } else {
      <Stumped/>
      <Legend/>
    }
  </section>
}

fn heading(occasion: Occasion) -> Text {
  who = occasion.who.title
  if not occasion.is_rung { return "Ready for {who}" }
  if door.is_ringing { "Ringing for {who}" } else { "Rung for {who}" }
}

fn tally(occasion: Occasion) -> Text {
  count = bell.tune_count.with_commas()
  is_the_only = bell.tune_count == 1
  among = if is_the_only {
    "This is the only tune that qualifies."
  } else {
    "One of {count} that qualify."
  }

  match occasion.reason {
    :kept => "Kept for {occasion.who.title}. {among}"
    :repeat if not is_the_only =>
      "All {count} tunes that qualify have been rung, so they're coming round again."
    else => among
  }
}

view RingButtons() {
  <div class="row">
    <button class="primary" disabled={bell.current is none} on.click={door.ring()}>
      <Icon name={icons.bell_ring}/>"Ring the bell"
    </button>
    <button
      class="parade"
      disabled={bell.current is none and not door.is_parading}
      on.click={door.toggle_parade()}
    >
      <Icon name={if door.is_parading { icons.square } else { icons.footprints }}/>
      if door.is_parading { "Stop the parade" } else { "Start the parade" }
    </button>
  </div>
}

view SoundControls() {
  <label class="end">
    "Tempo"
    <input
      type="range"
      min={synth.slowest}
      max={synth.fastest}
      step="10"
      value={owner.sound.tempo}
      on.input={owner.set_sound(Sound { ..owner.sound, tempo: value })}
    />
  </label>
  <select
    aria-label="Voice"
    value={owner.sound.voice}
    on.change={owner.set_sound(Sound { ..owner.sound, voice: value })}
  >
    for voice in Voice.all { <option value={voice.name}>{voice.title}</option> }
  </select>
}
