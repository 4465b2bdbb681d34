// Ways for tests to set a stage, and to act on it.
import random
import ./grid { Square }
import ./play { Play }
import ./props { Side, body_count }
import ./stage { Stage, Step }

pub fn at(word: Str) -> Square { grid.parse(word) else panic("not a square") }

// Takes a word such as "king@c3" for each body, yours first. "king@box" is a captured puppet. The
// bodies of each side hop, walk, slide, walk and hop, in that order.
pub fn stage_of(yours: Str, rivals: Str) -> Stage {
  var squares: [Square?; body_count] = [none; body_count]
  var heads = Stage.opening().heads, unused = copy heads[..]
  for body, word in "{yours} {rivals}".words().list() {
    (face, some(place)) = word.cut('@') else panic("expected face@place")
    found = unused.find_where(head => head.face.name == face) else panic("no such head is left")
    heads[body] = unused.remove(found)
    squares[body] = if place == "box" { none } else { at(place) }
  }

  Stage.new(squares, heads)
}

// Your sliding king on c1 looks up the file at a wolf, and along the rank at a friend. The rival's
// hopping devil is wherever the test needs it.
pub fn crossroads(devil_on: Str) -> Stage {
  stage_of(
    "wolf@a1 fool@a2 king@c1 granny@box devil@box",
    "wolf@c3 fool@box king@b3 granny@c5 devil@{devil_on}",
  )
}

// Any heads on any bodies on any squares, with about one puppet in six captured.
pub fn random_stage(seed: Int) -> Stage {
  var rng = random.new(seed), heads = Stage.opening().heads
  var free = List.filled_by(grid.square_count, square => square)
  var squares: [Square?; body_count] = [none; body_count]
  rng.shuffle(edit heads)
  rng.shuffle(edit free)
  for body in 0..body_count {
    if rng.below(6) > 0 { squares[body] = free[body] }
  }

  Stage.new(squares, heads)
}

// Makes moves such as "a1b3 wait c1c2", for each side in turn.
pub fn act(edit play: Play, moves: Str) {
  for word in moves.words() {
    if word == "wait" {
      play.make_move(:wait)
      continue
    }

    body = play.stage.occupant(at(word[..2])) else panic("nobody stands there")
    play.make_move(:step(Step { body, to: at(word[2..]) }))
  }
}

// Both sides wait, and swap nothing, until this many moves have been made.
pub fn wait_until(edit play: Play, moves_made: Int) {
  while play.moves_made < moves_made {
    if play.phase() is :curtain { play.raise_curtain([], []) }
    play.make_move(:wait)
  }
}

// A play in which it's someone's turn once both sides have waited for this many moves. If that
// brought the curtain down, it has risen again.
pub fn after_waiting(stage: Stage, opener: Side, moves_made: Int) -> Play {
  var play = Play.new(stage, opener)
  wait_until(edit play, moves_made)
  if play.phase() is :curtain { play.raise_curtain([], []) }
  play
}

// The same, with the opener that makes it your turn.
pub fn your_turn(stage: Stage, moves_made: Int) -> Play {
  after_waiting(stage, if moves_made % 2 == 0 { :you } else { :rival }, moves_made)
}
