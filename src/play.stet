// The course of a play: turns, scenes, the curtain, applause and the ending.
import ./grid { Square }
import ./props { Side, body_count, owner }
import ./stage { Stage, Step, Swap, is_fair_step, source }

pub const scene_count = 7
const moves_per_scene = 5  // It's odd, so that the sides take turns to lead a scene.
const captures_to_win = 3
const applause_per_capture = 2  // The spotlight earns 1.

// The side that leads scene 2 strikes first. After a full first scene, that decided most plays.
const moves_in_first_scene = 2
const last_move = moves_in_first_scene + (scene_count - 1) * moves_per_scene

type MoveCount = Int where 0 <= it <= last_move
pub type Scene = Int where 1 <= it <= scene_count

pub fn scene_length(scene: Scene) -> Int {
  if scene == 1 { moves_in_first_scene } else { moves_per_scene }
}

// The number of moves that have been made when a scene's curtain falls.
fn scene_end(scene: Scene) -> Int { moves_in_first_scene + (scene - 1) * moves_per_scene }

// It stays on the middle rank, which is as near to one side as to the other.
pub table spotlight(scene: Scene) -> Square {
  1..=3 => 12  // c3
  4..=5 => 11  // b3
  6..=7 => 13  // d3
}

claim every scene: Scene {
  grid.rank(spotlight(scene)) == 2
    and grid.file(spotlight(scene)) == if scene <= 3 { 2 } else if scene <= 5 { 1 } else { 3 }
}

pub type Move = step(Step) | wait
pub type Ending = rout(Side) | more_applause(Side) | draw
pub type Phase = turn(Side) | curtain | over(Ending)

pub type Play {
  pub readonly stage: Stage,
  pub readonly scene: Scene = 1,
  pub readonly moves_made: MoveCount = 0,
  opener: Side,
  your_spotlights: Size = 0,
  rival_spotlights: Size = 0,
}
  claim scene_end(@scene) - scene_length(@scene) <= @moves_made <= scene_end(@scene)
  claim @your_spotlights + @rival_spotlights <= @moves_made

pub fn Play.new(stage: Stage, opener: Side) -> Play {
  claim result.stage == stage and result.mover() == opener
  claim result.scene == 1 and result.moves_made == 0
  claim every side: Side { result.applause(side) == 2 * stage.captures(side) }

  Play { stage, opener }
}

// The side that makes the next move, even if the curtain has to rise first.
pub fn Play.mover(self) -> Side {
  if @moves_made % 2 == 0 { @opener } else { @opener.other() }
}

pub fn Play.moves_left_in_scene(self) -> Int { scene_end(@scene) - @moves_made }

pub fn Play.applause(self, side: Side) -> Int {
  spotlights = if side == :you { @your_spotlights } else { @rival_spotlights }
  spotlights + applause_per_capture * @stage.captures(side)
}

// The first scene has two moves, and each of the others has five.
pub spec fn Play.is_scene_played_out(self) -> Bool { @moves_made == 2 + 5 * (@scene - 1) }

pub fn Play.phase(self) -> Phase {
  claim if @moves_made >= 32 { result is :over(_) }

  // The numbers here are the README's and not the constants above, so a slip in those shows up.
  spec has_rout = @stage.captures(:you) >= 3 or @stage.captures(:rival) >= 3
  claim (result is :over(_)) == (has_rout or @moves_made == 32)
  claim match result {
    :turn(side) => side == @mover() and not @is_scene_played_out()
    :curtain => @is_scene_played_out()
    :over(:rout(winner)) => @stage.captures(winner) >= 3
    :over(:more_applause(winner)) => not has_rout and @applause(winner) > @applause(winner.other())
    :over(:draw) => not has_rout and @applause(:you) == @applause(:rival)
  }

  if @stage.captures(:you) >= captures_to_win { return :over(:rout(:you)) }
  if @stage.captures(:rival) >= captures_to_win { return :over(:rout(:rival)) }
  if @moves_left_in_scene() > 0 { return :turn(@mover()) }
  if @moves_made < last_move { return :curtain }
  lead = @applause(:you) - @applause(:rival)
  :over(
    if lead == 0 {
      :draw
    } else {
      :more_applause(if lead > 0 { :you } else { :rival })
    }
  )
}

pub fn Play.is_legal(self, move: Move) -> Bool {
  claim if @phase() is :turn(_) and move is :wait { result }
  claim result
    == (@phase() == :turn(@mover()) and match move {
      :step(step) => owner(step.body) == @mover() and @stage.obstacle(step) is none
      :wait => true
    })

  :turn(side) = @phase() else return false
  match move {
    :step(step) => owner(step.body) == side and @stage.obstacle(step) is none
    :wait => true
  }
}

// Every legal move. There's always one while a scene is on, since a side may wait.
pub fn Play.moves(self) -> List<Move> {
  claim every move: Move { result.has(move) == @is_legal(move) }

  :turn(side) = @phase() else return []
  var moves = @stage.steps(side).map(step => Move.step(step))
  moves.push(:wait)
  moves
}

// The side that has a puppet in this scene's spotlight.
pub fn Play.side_in_spotlight(self) -> Side? { @stage.occupant(spotlight(@scene)).map(owner) }

pub fn Play.make_move(edit self, move: Move) {
  require @is_legal(move)

  // An illegal move would stop the program, so no caller may try one.
  proved require @is_legal(move)
  claim @moves_made == old @moves_made + 1
  claim match move {
    :step(step) => owner(step.body) == (old self).mover() and is_fair_step(old @stage, @stage, step)
    :wait => @stage == old @stage
  }

  claim @scene == old @scene and @mover() != (old self).mover()
  claim every side: Side {
    @applause(side) == (old self).applause(side) + applause_earned(side, old self, move, self)
  }

  // Nobody is routed by their own move, so both sides can't have three captures.
  claim @stage.captures(@mover()) < 3

  if move is :step(step) { _ = @stage.take_step(step) }
  @moves_made += 1
  if @moves_left_in_scene() == 0 and @side_in_spotlight() is some(side) {
    if side == :you { @your_spotlights += 1 } else { @rival_spotlights += 1 }
  }
}

pub fn play_after(play: Play, move: Move) -> Play {
  proved require play.is_legal(move)

  var next = copy play

  // allow(slow-guard): it's a pass over ten bodies, and it keeps the play and the search to the rules.
  next.make_move(move)
  next
}

// A capture earns 2, and a puppet that stands in the spotlight as a scene ends earns 1.
pub spec fn applause_earned(side: Side, before: Play, move: Move, after: Play) -> Int {
  has_captured =
    side == before.mover() and move is :step(step) and before.stage.occupant(step.to) is not none
  is_lit = any body in 0..body_count {
    owner(body) == side and after.stage.squares[body] == spotlight(after.scene)
  }

  (if has_captured { 2 } else { 0 }) + (if after.is_scene_played_out() and is_lit { 1 } else { 0 })
}

// Makes both sides' swaps, and begins the next scene.
pub fn Play.raise_curtain(edit self, yours: [Swap], rivals: [Swap]) {
  proved require @phase() is :curtain
  proved require yours.all(swap => @stage.may_swap(:you, swap))
  proved require rivals.all(swap => @stage.may_swap(:rival, swap))
  claim @scene == old @scene + 1 and @moves_made == old @moves_made
  claim @stage.squares == old @stage.squares
  claim @phase() == :turn((old self).mover())
  claim every side: Side { @applause(side) == (old self).applause(side) }

  // Each side's heads come from its own stock, by its own swaps alone.
  claim every body in 0..body_count {
    from = source(if @stage.holder(body) == :you { yours } else { rivals }, body)
    @stage.heads[body] == (old @stage.heads)[from] and @stage.holder(from) == @stage.holder(body)
  }

  @stage.rearrange(:rival, rivals)
  @stage.rearrange(:you, yours)
  @scene += 1
}

// The same curtain, as it would be if a side's heads lay differently.
pub fn Play.rearranged(self, side: Side, swaps: [Swap]) -> Play {
  proved require @phase() is :curtain and swaps.all(swap => @stage.may_swap(side, swap))
  claim @differs_only_in_heads(result)

  var other = copy self
  other.stage.rearrange(side, swaps)
  other
}

pub spec fn Play.differs_only_in_heads(self, other: Play) -> Bool {
  other.stage.squares == @stage.squares and other == Play { ..self, stage: other.stage }
}
