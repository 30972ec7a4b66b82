// Sets of jingles to start from. Those in a set share notes, so the bell can cross between them.
import ./meter { Meter }
import ./notes { Pitch, spelled }
import ./rules { Pins, Wishes }
import ./setup { Ink, Jingle, Setup }

pub table Songbook | title: Str {
  front_porch      | "Front porch"
  haunted_house    | "Haunted house"
  fairground       | "Fairground"
}

const low_a = 1
const c = 3
const high_c = 10

pub fn Songbook.setup(self) -> Setup {
  match self {
    :front_porch => ending_on(c, front_porch, Meter { time: :four })
    :haunted_house => ending_on(low_a, haunted_house, Meter { time: :three, has_upbeat: true })
    :fairground => ending_on(high_c, fairground, Meter { time: :free })
  }
}

// Whether a setup has anything that opening a songbook couldn't bring back.
pub fn has_owners_work(mine: Setup) -> Bool {
  not Songbook.all.map(book => book.setup()).any(printed => {
    mine.wishes == printed.wishes and (mine.jingles.is_empty() or mine.jingles == printed.jingles)
  })
}

const front_porch: List<Jingle> = [
  jingle(:amber, "Westminster", "E2 C2 D2 G,4 G,2 D2 E2 C4"),
  jingle(:coral, "Hopscotch", "C1 D1 E2 G2 A1 G1 E2 D1 E1 C4"),
  jingle(:mint, "Fanfare", "G,2 C1 E1 G2 C'2 G2 E1 G1 C'4"),
  jingle(:sky, "Lullaby", "C'2 B1 A1 G2 F1 E1 D2 C2 E2 D2 C4"),
]

const haunted_house: List<Jingle> = [
  jingle(:lilac, "Creaky Stair", "A,2 B,1 C1 E2 F2 E2 C1 B,1 A,4"),
  jingle(:sky, "Midnight", "E2 A3 B1 C'2 B2 A2 E2 F1 D1 E4"),
  jingle(:lime, "Cobwebs", "A2 F2 E1 D1 C2 B,2 E2 B,2 A,4"),
  jingle(:coral, "The Cellar", "E4 A,2 C2 E2 A2 B2 F2 D2 B,2 A,2"),
]

const fairground: List<Jingle> = [
  jingle(:coral, "Carousel", "G1 A1 C'1 D'1 C'2 A1 G1 E1 G1 A2 C'4"),
  jingle(:amber, "Toffee Apple", "C1 D1 E1 G1 E1 D1 C2 A,1 G,1 A,1 C1 D2 C4"),
  jingle(:mint, "Helter-Skelter", "D'1 C'1 A1 G1 A2 G1 E1 D2 E1 G1 C'2 G2 C2"),
]

fn jingle(ink: Ink, name: Str, shorthand: Str) -> Jingle {
  Jingle { ink, name, notes: spelled(shorthand) }
}

fn ending_on(last: Pitch, jingles: [Jingle], meter: Meter) -> Setup {
  Setup { jingles, wishes: Wishes { note_count: 12, quote_limit: 4, pins: Pins { last }, meter } }
}
