// The panel where the owner sets the pins, the quotation limit, and a tune's length and time.
import icons { Icon }
import ../music/meter { Meter, Time, fewest_bars, most_bars }
import ../music/notes { pitch_name }
import ../music/pinning { Pin }
import ../music/rules { Wishes }
import ../state/bell
import ../state/owner
import ../state/player
import ./keyboard { Keyboard }

pub view WishesPanel() {
  <section class="panel wishes" aria-labelledby="wishes-title">
    <header>
      <h2 id="wishes-title">"Pins and limits"</h2>
      <small class="muted">"A hollow key leaves no tune."</small>
    </header>
    for pin in Pin.all { <PinRow pin={pin}/> }
    <Limits/>
    <MeterControls/>
  </section>
}

view PinRow(pin: Pin) {
  live pinned = pin.pitches(owner.wishes.pins)
  live dead_ends = pin.dead_ends(bell.learned, owner.wishes)

  <div class="pin-row" tabindex="-1">
    <div class="caption">
      <b>{pin.title}</b>
      if @pinned.is_empty() {
        <span class="pinned muted">
          if pin is :opening { "free, or pick up to four notes" } else { "free" }
        </span>
      } else {
        <span class="pinned set"><Icon name={icons.pin}/>{@pinned.map(pitch_name).join(", ")}</span>
        <button
          class="ghost icon small"
          aria-label="Unpin: {pin.title}"
          on.click={owner.set_wishes(pin.pull(owner.wishes))}
        >
          <Icon name={icons.x}/>
        </button>
      }
    </div>
    <Keyboard
      name={pin.name}
      label={pin.title}
      chosen={@pinned}
      dead_ends={@dead_ends}
      is_disabled={pin.is_full(owner.wishes.pins)}
      on.press={
        player.tap(value)
        owner.set_wishes(pin.put(owner.wishes, value))
      }
    />
  </div>
}

view Limits() {
  live wishes = owner.wishes

  <div class="limits">
    <label for="quote-limit">"Quote at most"</label>
    <input
      id="quote-limit"
      type="range"
      min={rules.tightest_limit}
      max={rules.loosest_limit}
      value={@wishes.quote_limit}
      on.blur={owner.end_burst(:quote_limit)}
      on.pointerdown={owner.end_burst(:quote_limit)}
      on.input={owner.set_wishes(Wishes { ..@wishes, quote_limit: value }, burst: :quote_limit)}
    />
    <span class="set">"{@wishes.quote_limit} notes"</span>
    <label for="note-count">"Tune length"</label>
    <input
      id="note-count"
      type="range"
      min={rules.fewest_notes}
      max={rules.most_notes}
      value={@wishes.note_count}
      on.blur={owner.end_burst(:note_count)}
      on.pointerdown={owner.end_burst(:note_count)}
      on.input={owner.set_wishes(Wishes { ..@wishes, note_count: value }, burst: :note_count)}
    />
    <span class="set">"{@wishes.note_count} notes"</span>
  </div>
}

view MeterControls() {
  live chosen = owner.wishes.meter

  fn choose(changed: Meter) { owner.set_wishes(Wishes { ..owner.wishes, meter: changed }) }

  <div class="meter">
    <label>
      "Time"
      <select value={@chosen.time} on.change={choose(Meter { ..@chosen, time: value })}>
        for time in Time.all { <option value={time.name}>{time.title}</option> }
      </select>
    </label>
    <label>
      "Upbeat"
      <input
        type="checkbox"
        role="switch"
        disabled={@chosen.time is :free}
        checked={@chosen.has_upbeat}
        on.change={choose(Meter { ..@chosen, has_upbeat: checked })}
      />
    </label>
    <label>
      "Bars"
      <select
        disabled={@chosen.time is :free}
        value={@chosen.bars}
        on.change={choose(Meter { ..@chosen, bars: value })}
      >
        <option value="">"Any"</option>
        for bars in fewest_bars..=most_bars { <option value={bars}>{bars}</option> }
      </select>
    </label>
  </div>
}
