// What the tests share: small setups whose answers can be worked out by hand, and ways to open,
// ring and read the page.
import json
import test_tabs { BrowserTab, css, open_blank_tab }
import ./audio/speaker { Speaker }
import ./audio/synth { Sound }
import ./audio/wav
import ./music/meter { Meter }
import ./music/notes { Note, Tune, spelled }
import ./music/rules { NoteCount, Pins, QuoteLimit, Repertoire, Wishes }
import ./music/setup { Jingle, Setup }

// These join up in just one long way, which is C D E F G C' B E C. So one tune has nine notes, and
// lasts twenty eighths, and two tunes have eight.
pub fn hill(note_count: NoteCount = 9, quote_limit: QuoteLimit = 5, pins: Pins = Pins {}) -> Setup {
  Setup {
    jingles: [
      Jingle { ink: :amber, name: "Up", notes: spelled("C2 D1 E1 F2 G2") },
      Jingle { ink: :coral, name: "Over", notes: spelled("A1 G2 C'2 B2") },
      Jingle { ink: :mint, name: "Down", notes: spelled("D'1 B2 E4 C4") },
    ],
    wishes: Wishes { note_count, quote_limit, pins },
  }
}

// The one jingle that's on goes round and round, so it has three tunes, which open on C, D and E.
pub fn round_beside(switched_off: Str, pins: Pins = Pins {}) -> Setup {
  Setup {
    jingles: [
      Jingle { ink: :amber, name: "Round", notes: spelled("C2 D2 E2 C2") },
      Jingle { ink: :coral, name: "Stale", notes: spelled(switched_off), is_taught: false },
    ],
    wishes: Wishes { note_count: 8, quote_limit: 7, pins },
  }
}

pub fn only_jingle(shorthand: Str, note_count: NoteCount, meter: Meter) -> Setup {
  Setup {
    jingles: [Jingle { ink: :amber, name: "Round", notes: spelled(shorthand) }],
    wishes: Wishes { note_count, quote_limit: 7, meter },
  }
}

// In Free time this has three tunes, which open on C, D and E. Each C lasts two beats.
pub fn round_in(meter: Meter) -> Setup { only_jingle("C4 D2 E2 C4", 8, meter) }

pub fn in_meter(take bell: Setup, meter: Meter) -> Setup {
  bell.wishes.meter = meter
  bell
}

// After C comes D or E, and after either of those comes C. That makes 32 tunes of eight notes.
pub const seesaws: List<Tune> = [spelled("C2 D2 C2"), spelled("C2 E2 C2")]

pub fn all_on(jingles: [Tune]) -> Repertoire { Repertoire { lessons: jingles, jingles } }

pub data Ear {}

pub Ear is Speaker {
  fn play(self, _tune: [Note], _sound: Sound, _stressed: [Size]) {}
  fn hush(self) {}
}

pub fn played() -> List<Tune> { Speaker.play.calls.map(call => call.args.tune) }

pub fn stresses() -> List<List<Size>> { Speaker.play.calls.map(call => call.args.stressed) }

// The file that saving this tune should give.
pub fn recording(tune: [Note], sound: Sound, stressed: [Size]) -> List<u8> {
  wav.encode(synth.render(tune, sound, stressed: stressed), 32_000)
}

pub fn open_with(saved: Setup) -> BrowserTab {
  tab = open_blank_tab()
  load(tab, saved)
  tab
}

pub fn open_touch_screen(width: Int, height: Int, saved: Setup? = none) -> BrowserTab {
  tab = open_blank_tab()
  tab.add_touch_screen()
  tab.resize(width, height)
  load(tab, saved)
  tab
}

// This saves where earlier releases did, since `:unsent` can't be written before the page is open.
fn load(tab: BrowserTab, saved: Setup?) {
  if saved is some(bell) { tab.store(:local, "doorbell", json.encode(bell)) }
  tab.visit("/")
}

// Rings until the guest book's newest tune has this number.
pub fn ring_to(tab: BrowserTab, number: Size) {
  while tab.texts(css(".who b")).first() != "#{number}" { tab.click("Ring the bell") }
}

// Rings for the first `count` visitors, and keeps each one's tune.
pub fn ring_and_keep(tab: BrowserTab, count: Size) {
  for number in 1..=count {
    for label in ["Ring the bell", "Keep tune {number}"] { tab.click(label) }
  }
}

pub fn press_where_the_pointer_is(tab: BrowserTab) {
  tab.pointer_down()
  tab.pointer_up()
}

pub fn saved_setup(tab: BrowserTab) -> Setup {
  text = tab.stored(:unsent, "doorbell") else tab.stored(:local, "doorbell") else ""
  json.try_decode<Setup>(text) else panic("a setup is saved")
}

pub fn letters(tab: BrowserTab, selector: Str) -> Text { tab.texts(css(selector)).join("") }

pub fn tune_shown(tab: BrowserTab) -> Text { letters(tab, ".score .bar") }

pub fn tally_shown(tab: BrowserTab) -> Text { letters(tab, ".tally") }

// The names on the jingles' cards.
pub fn cards(tab: BrowserTab) -> List<Text> { tab.texts(css(".jingle h3")) }

// The visitors whom the guest book names as keeping a tune.
pub fn named(tab: BrowserTab) -> List<Text> { tab.texts(css(".regular")) }

// The letters of a tune, with a | wherever a bar line is drawn at a note's left edge.
pub fn barred(tab: BrowserTab, within: Str) -> Text {
  line_count = tab.count(css("{within} .bar-line"))
  lines = List.filled_by(line_count, at => left_edge(tab, within, ".bar-line", at))
  var drawn = ""
  for at, letter in tab.texts(css("{within} .bar")) {
    if lines.has(left_edge(tab, within, ".bar", at)) { drawn.add("|") }
    drawn.add(letter)
  }

  if drawn.bytes.count(it => it == '|') != line_count { panic("a bar line is at no note's edge") }
  drawn
}

fn left_edge(tab: BrowserTab, within: Str, kind: Str, at: Size) -> Text {
  style = style_of(tab, "{within} :nth-child({at + 1} of {kind})")
  style.split(';').list().first_where(it => it.starts_with("left:")) else panic("it has a place")
}

pub fn style_of(tab: BrowserTab, selector: Str) -> Text {
  (tab.attribute(css(selector), "style") else "").replace(" ", "")
}
