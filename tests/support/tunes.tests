// Builds tunes of a few letters, whose plans and quotes can be worked out by hand.
import improvise { Improviser, Preferences }

pub type Chord = c | f | g
pub type Player = Improviser<u8, u8, Chord>

// Every item is labeled C, but the one at `f_position`.
pub fn player_of(keys: Str, f_position: Int) -> Player {
  var player = Player.new(Preferences { min_context: 1 })
  for position, key in keys.bytes {
    player.learn(key, key, if position == f_position { :f } else { :c })
  }

  player
}

pub fn tune() -> Player { player_of("abcadea", f_position: 5) }
