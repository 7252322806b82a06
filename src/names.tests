import random
import server/scenarios { TestClient }
import ./crews { CrewDetails }
import ./gates { GateDetails }
import ./main { play }
import ./scenes { sample_festival }
import ./zones { ZoneDetails }

table Kind | taken: Str {
  zone     | "Main Stage"
  gate     | "Stage Door"
  crew     | "Noodle Bar"
}

fn add(admin: TestClient, kind: Kind, name: Name) {
  match kind {
    :zone => _ = admin.send(Server.zones.add(ZoneDetails { name, score: 0 }))
    :gate =>
      _ = admin.send(Server.gates.add(GateDetails { name, from: 1, to: 2, is_one_way: false }))
    :crew => _ = admin.send(Server.crews.add(CrewDetails { name, start: 1, jobs: [2] }))
  }
}

test "a second space, or a character that doesn't show, doesn't make a new name" with scenarios {
  kind = each(Kind.all)
  play(() => {
    admin = sample_festival()
    for gap in ["  ", "\u{a0}", " \u{200b}"] {
      expect add(admin, kind, Name(kind.taken.replace(" ", gap))) fails e
        and e.message == "There's already a {kind.name} called {kind.taken}."
    }
  })
}

test "Turkish capitals and a braille blank don't make a new name" with scenarios {
  kind = each(Kind.all)
  play(() => {
    admin = sample_festival()
    for (taken, typed) in [
      ("Ana Giriş", "ANA GİRİŞ"),
      ("Işık Kulesi", "IŞIK KULESİ"),
      ("Tent", "Tent\u{2800}"),
    ] {
      add(admin, kind, Name(taken))
      expect add(admin, kind, Name(typed)) fails e
        and e.message == "There's already a {kind.name} called {taken}."
    }

    expect add(admin, kind, "\u{2800}") fails e
      and e.message == "Enter a name."
      and e.field == "name"
    add(admin, kind, "Ana Giris")
  })
}

// ## Every way of writing a name that reads the same

const spaces: [Str] = [
  " ",
  "  ",
  "\t",
  "\n",
  "\u{a0}",
  "\u{2009}",
  "\u{202f}",
  "\u{2800}",
  "\u{3000}",
]

// A soft hyphen, the zero-width spaces and joiners, marks of direction, and a variation selector.
const unseen: [Str] = [
  "\u{ad}",
  "\u{200b}",
  "\u{200c}",
  "\u{200d}",
  "\u{2060}",
  "\u{feff}",
  "\u{200e}",
  "\u{202c}",
  "\u{fe0f}",
]

// Each row has the spellings of one piece of a name, and no two rows read the same.
const pieces: List<List<Text>> = [
  ["a", "A", "\u{ff41}"],
  ["e", "E"],
  ["\u{e9}", "e\u{301}", "\u{c9}", "E\u{200b}\u{301}"],
  ["fi", "FI", "\u{fb01}", "Fİ"],
  ["i", "I", "ı", "İ", "I\u{307}", "i\u{200b}\u{307}", "\u{1d6a4}"],
  ["í", "Í", "ı\u{301}", "İ\u{301}"],
  ["ị", "Ị", "İ\u{323}"],
  ["ż", "Ż", "z\u{307}"],
  ["z", "Z"],
  ["1", "\u{ff11}"],
  ["\u{416}", "\u{436}"],
  ["\u{1f3aa}"],
]

// A name's words, each as its rows in `pieces`.
fn random_words(edit rng: random.Rng) -> List<List<Int>> {
  List.filled_by(
    1 + rng.below(2),
    _ => List.filled_by(1 + rng.below(2), _ => rng.below(pieces.size)),
  )
}

fn spelled(words: [List<Int>], edit rng: random.Rng) -> Text {
  var text = ""
  for i, word in words {
    if i > 0 or rng.below(4) == 0 { text.add(spaces[rng.below(spaces.size)]) }
    for row in word {
      text.add(pieces[row][rng.below(pieces[row].size)])
      if rng.below(4) == 0 { text.add(unseen[rng.below(unseen.size)]) }
    }
  }

  text
}

test "a name is refused just when it reads the same as one that's taken" (seed: u64) {
  var rng = random.new(seed)
  (words, others) = (random_words(edit rng), random_words(edit rng))
  taken: List<Text> = [spelled(words, edit rng)]
  expect unique_name(spelled(words, edit rng), taken, "zone") fails e
    and e.message.contains("already")

  if others != words {
    typed = spelled(others, edit rng)
    expect unique_name(typed, taken, "zone") == unicode.trim(typed)
  }
}

test "a name of nothing but spaces and what doesn't show is refused as empty" (seed: u64) {
  var rng = random.new(seed)
  blanks = spaces + unseen
  typed = List.filled_by(1 + rng.below(3), _ => blanks[rng.below(blanks.size)]).join("")
  expect unique_name(typed, [], "zone") fails e and e.message == "Enter a name."
}

test "every letter of every alphabet reads the same in capitals and in lower case" {
  for code in 0..0x20000 {
    letter = "{Char.of(code) else continue}"
    for other in [unicode.upper(letter), unicode.lower(letter)] {
      if other != letter { expect (letter, as_read(other)) == (letter, as_read(letter)) }
    }
  }
}
