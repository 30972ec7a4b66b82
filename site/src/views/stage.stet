// The panel that shows the bell's tune, or says that there is none.
import icons { Icon }
import ../audio/synth { Sound, Voice }
import ../state/bell
import ../state/door
import ../state/owner
import ../state/player
import ../state/visitors { visitor }
import ./guest_book { save_sound }
import ./score { Legend, Score }
import ./stumped { Stumped }

pub view Stage() {
  <section class="panel stage" aria-label="The bell's tune" tabindex="-1">
    <header>
      if bell.current is none {
        <h2 role="alert">"No tune qualifies"</h2>
      } else {
        <hgroup><h2>{heading()}</h2><p class="tally">{tally()}</p></hgroup>
      }
      <RingButtons/>
    </header>
    if bell.current is some(shown) {
      <Score shown={shown}/>
      <Legend/>
      <footer>
        <button class="ghost small" on.click={player.perform(:replay(shown.notes), shown)}>
          <Icon name={icons.play}/>"Listen"
        </button>
        <button class="ghost small" on.click={save_sound(shown)}>
          <Icon name={icons.download}/>"Save sound"
        </button>
        <SoundControls/>
      </footer>
    } else {
      <Stumped/>
      <Legend/>
    }
  </section>
}

fn heading() -> Text {
  if not bell.has_rung_current { return "Ready for {visitor(bell.ring_count).title}" }
  who = visitor(bell.ring_count - 1).title
  if door.is_ringing { "Ringing for {who}" } else { "Rung for {who}" }
}

fn tally() -> Text {
  count = bell.tune_count.with_commas()
  kept = if bell.kept_for is some(who) { "Kept for {who.title}. " } else { "" }
  if bell.tune_count == 1 { return "{kept}This is the only tune that qualifies." }
  if bell.is_repeating and bell.kept_for is none {
    return "All {count} tunes that qualify have been rung, so they're coming round again."
  }

  "{kept}One of {count} that qualify."
}

view RingButtons() {
  <div class="row">
    <button class="primary" disabled={bell.current is none} on.click={door.ring()}>
      <Icon name={icons.bell_ring}/>"Ring the bell"
    </button>
    <button
      class="parade"
      disabled={bell.current is none and not door.is_parading}
      on.click={door.toggle_parade()}
    >
      <Icon name={if door.is_parading { icons.square } else { icons.footprints }}/>
      if door.is_parading { "Stop the parade" } else { "Start the parade" }
    </button>
  </div>
}

view SoundControls() {
  <label class="end">
    "Tempo"
    <input
      type="range"
      min={synth.slowest}
      max={synth.fastest}
      step="10"
      value={owner.sound.tempo}
      on.input={owner.set_sound(Sound { ..owner.sound, tempo: value })}
    />
  </label>
  <select
    aria-label="Voice"
    value={owner.sound.voice}
    on.change={owner.set_sound(Sound { ..owner.sound, voice: value })}
  >
    for voice in Voice.all { <option value={voice.name}>{voice.title}</option> }
  </select>
}
