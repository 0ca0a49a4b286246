// Improvises on the "Ode to Joy". Give it a whole number as a seed to get other variations.

// This has the package's indexes proved for Text keys too.
must only panic explicitly

import improvise { Improviser, Move, Preferences }
import random

data Note { pitch: Text, is_long: Bool }

// Notes of the same pitch count as alike, and each is labeled with the chord that it was over.
type Player = Improviser<Note, Text, Chord>
type Chord = c_major | g_major
data Bar { chord: Chord, notes: Text }

const ode_to_joy = [
  Bar { chord: :c_major, notes: "E E F G" },
  Bar { chord: :g_major, notes: "G F E D" },
  Bar { chord: :c_major, notes: "C C D E" },
  Bar { chord: :g_major, notes: "E D D-" },
  Bar { chord: :c_major, notes: "E E F G" },
  Bar { chord: :g_major, notes: "G F E D" },
  Bar { chord: :c_major, notes: "C C D E" },
  Bar { chord: :c_major, notes: "D C C-" },
  Bar { chord: :g_major, notes: "D D E C" },
  Bar { chord: :g_major, notes: "D E F E C" },
  Bar { chord: :g_major, notes: "D E F E D" },
  Bar { chord: :g_major, notes: "C D G-" },
  Bar { chord: :c_major, notes: "E E F G" },
  Bar { chord: :g_major, notes: "G F E D" },
  Bar { chord: :c_major, notes: "C C D E" },
  Bar { chord: :c_major, notes: "D C C-" },
]

const blues_lick = Bar { chord: :c_major, notes: "Eb E G Bb- G F Eb E G A Bb A G F Eb C C-" }

table mark(move: Move) -> Str {
  :copy  => ""
  :jump  => "~"
  :break => "!"
}

fn learn(edit player: Player, bar: Bar) {
  for word in bar.notes.words() {
    pitch = word.trim_suffix("-")
    player.learn(Note { pitch, is_long: word.ends_with("-") }, pitch, bar.chord)
  }
}

// Plays a note for each guide, and prints the notes above their source positions.
fn perform(title: Str, edit player: Player, guides: [Chord?], edit rng: random.Rng) {
  var notes = "", positions = ""
  for guide in guides {
    step = player.next(rng.next(), guide) else break
    length = if step.item.is_long { "-" } else { "" }
    notes.add("{mark(step.move)}{step.item.pitch}{length}".pad_start(5))
    positions.add("{step.position}".pad_start(5))
  }

  Console.print("\n{title}\n{notes}\n{positions}")
}

fn main() -> u8 {
  given = match Env.args() {
    [] => some(1)
    [argument] => argument.to_int()
    else => none
  }

  seed = given else {
    Log.line("expected at most one argument, a whole number to use as the seed")
    return 2
  }

  var rng = random.new(seed)
  var player = Player.new(Preferences { max_run: 6, continuity: 0.7 })
  for bar in ode_to_joy { learn(edit player, bar) }
  Console.print("~ is a jump, ! is a break, and - is a long note. Below are source positions.")

  unguided = List<Chord?>.filled(16, none)
  perform("Freely:", edit player, unguided, edit rng)

  player.preferences.guidance = :insist
  changes = List<Chord?>.filled(8, :g_major) + List<Chord?>.filled(8, :c_major)
  perform("Eight notes over G, and eight over C:", edit player, changes, edit rng)

  player.ban(0, 30)
  perform("With the first eight bars (0 to 29) banned:", edit player, unguided, edit rng)

  lick_start = player.items.size
  learn(edit player, blues_lick)
  player.preferences.recency_half_life = 8
  player.restart()
  perform(
    "Answering a blues lick that it has just heard (from {lick_start}):",
    edit player,
    unguided,
    edit rng,
  )
  0
}
