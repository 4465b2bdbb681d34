// One play against the computer. It takes the player's lines, and returns the lines to print.
//
// This file passes each command to one of its parts, which has that subject's code and its rules:
// - moves.stet makes your move, and gives the rival its turn.
// - curtain.stet makes your swaps, and raises the curtain.
// - undo.stet keeps the history, and takes back a move.
// - screen.stet lays out the screen.
// - secrecy.stet proves that no reply gives away the rival's swaps.
part moves, curtain, undo, screen, secrecy

import random { Rng }
import ./command { Command, HeadName, Topic }
import ./grid { Square }
import ./guide
import ./interval { Interval }
import ./level { Level }
import ./play { Move, Play, play_after, scene_count, scene_length }
import ./prompter { Turn }
import ./props { Side }
import ./record
import ./referee { Refusal }
import ./search
import ./stage { Stage, Step, Swap, is_exchange }
import ./view

type State = on_stage(Play) | behind_curtain(Interval)

pub type Session {
  level: Level,
  rng: Rng,
  state: State,
  pub readonly record: List<Text>,
  history: List<Checkpoint> = [],
  has_quit: Bool = false,
}
  claim is_up_to_you(@state)
  claim leads_up_to(@history, play_in(@state))
  claim every method {
    (may_follow(old @state, @state) or is_rewound(old @state, @state)) and @level == old @level
  }

  // A curtain that has risen never falls again, so you never choose swaps after seeing the rival's.
  claim every method { play_in(@state).scene >= play_in(old @state).scene }

spec fn play_in(state: State) -> Play {
  match state {
    :on_stage(play) => play
    :behind_curtain(interval) => interval.play
  }
}

// The play is never left waiting for the rival, or for a curtain that hasn't fallen.
spec fn is_up_to_you(state: State) -> Bool {
  if state is :on_stage(play) { play.phase() is :turn(:you) | :over(_) } else { true }
}

// Heads change only as the curtain rises, and then by the swaps that were sealed as it fell. It can
// fall only after a move, so the rival gets one seal for each curtain, unless that move is undone.
spec fn may_follow(before: State, after: State) -> Bool {
  match (before, after) {
    (:on_stage(was), :on_stage(now)) => now == was or is_later_in_scene(was, now)
    (:on_stage(was), :behind_curtain(now)) => is_later_in_scene(was, now.play)
    (:behind_curtain(was), :behind_curtain(now)) => now.has_same_seal(was)
    (:behind_curtain(was), :on_stage(now)) =>
      now == was.finish() or is_later_in_scene(was.finish(), now)
  }
}

spec fn is_later_in_scene(was: Play, now: Play) -> Bool {
  now.scene == was.scene and now.moves_made > was.moves_made and now.stage.heads == was.stage.heads
}

pub fn Session.new(level: Level, opener: Side, seed: Int) -> Session {
  claim never panics except ["deep recursion"]
  claim terminates
  claim result.level == level and result.history.is_empty()
  claim follows_rivals_turn(
    Play.new(Stage.opening(), opener),
    level,
    ["Scene 1"],
    result.state,
    result.record,
  )
  claim before search.best_move(_, depth, _) { depth == level.move_depth }

  var rng = random.new(seed), lines: List<Text> = ["Scene 1"]
  state = give_rival_its_turn(Play.new(Stage.opening(), opener), level, edit rng, edit lines)
  Session { level, rng, state, record: lines }
}

pub fn Session.is_over(self) -> Bool {
  @has_quit or (@state is :on_stage(play) and play.phase() is :over(_))
}

// The prompter gets just your moves, since the rival's luck would give away its swaps.
pub fn Session.turns(self) -> List<Turn> { @history.map(checkpoint => checkpoint.turn) }

pub fn Session.respond(edit self, line: Str) -> List<Text> {
  proved require not @is_over()
  claim never uses Interval.finish except [Session.obey]

  // Every line gets an answer. The search recurses only as deep as a scene is long.
  claim never panics except ["deep recursion"]
  claim terminates

  // The command that's obeyed is the one that you typed.
  claim before Session.obey(_, obeyed) { command.parse(line) == obeyed }
  claim Session.obey.calls.size
    == if line.is_blank() or command.parse(line) is none { 0 } else { 1 }

  // A mistyped line costs nothing, and nor does asking for a hint, the notes or anything else.
  claim if command.parse(line) is none | some(:show(_)) { identical(self, old self) }
  claim if old @state is :behind_curtain(_) and command.parse(line) != :undo {
    (@state is :on_stage(_)) == (command.parse(line) == :ready and not line.is_blank())
  }

  if line.is_blank() { return [@prompt()] }
  command =
    command.parse(line) else return ["That isn't a command. Type help for the list.", @prompt()]
  @obey(command) catch refusal { [refusal.message, @prompt()] }
}

fn Session.obey(edit self, command: Command) -> List<Text> {
  proved require not @is_over()

  // A command that's refused changes nothing, not even the rival's luck.
  claim if fails { identical(self, old self) }

  // Each of these is spelled out in the part that has its code.
  claim keeps_rules_of_moves(old self, command, succeeds, self)
  claim keeps_rules_of_curtain(old self, command, succeeds, self)
  claim keeps_rules_of_undo(old self, command, succeeds, self)
  claim if succeeds { keeps_rules_of_screen(old self, command, result, self) }

  // The rival tries as hard as its level says.
  claim before search.best_move(_, depth, _) { depth == (old @level).move_depth }
  claim before Interval.begin(_, level, _) { level == old @level }

  // The rival isn't even asked for swaps while the curtain is down, and those that it has sealed
  // aren't read until you raise it.
  claim Interval.begin.calls.size <= 1
  claim if old @state is :behind_curtain(_) { Interval.begin never called }
  claim before Interval.finish(_) { command is :ready }

  match command {
    :step(from, to) => @step(from, to)
    :wait => @wait()
    :swap(first, second) => @swap(first, second)
    :reset => @reset()
    :ready => @raise_curtain()
    :undo => @take_back()
    :show(topic) => @show(topic)
    :quit => {
      @has_quit = true
      []
    }
  }
}

fn Session.show(self, topic: Topic) -> List<Text> {
  proved require not @is_over()

  lines = match topic {
    :stage => return @screen(news: [])
    :moves => view.your_moves(@scene_in_progress().stage)
    :record => @record
    :hint => match @state {
      :on_stage(play) => prompter.hint_on_moves(play)
      :behind_curtain(interval) => prompter.hint_on_heads(interval.preview().stage)
    }
    :notes => prompter.notes(@turns())
    :rules => guide.rules()
    :help => guide.help()
  }

  lines + [@prompt()]
}

fn Session.play(self) -> Play {
  match @state {
    :on_stage(play) => play
    :behind_curtain(interval) => interval.play
  }
}
