// One play against the computer. It takes the player's lines, and returns the lines to print.
import random { Rng }
import ./command { Command, Topic }
import ./guide
import ./interval { Interval }
import ./level { Level }
import ./play { Move, Play, scene_count, scene_length }
import ./props { Side }
import ./record
import ./referee { Refusal }
import ./search
import ./stage { Stage }
import ./view

type State = on_stage(Play) | behind_curtain(Interval)

pub type Session {
  level: Level,
  rng: Rng,
  state: State,
  pub readonly record: List<Text> = ["Scene 1"],
  has_quit: Bool = false,
}

pub fn Session.new(level: Level, opener: Side, seed: Int) -> Session {
  play = Play.new(Stage.opening(), opener)
  var session = Session { level, rng: random.new(seed), state: :on_stage(play) }
  session.give_rival_its_turn(play)
  session
}

pub fn Session.is_over(self) -> Bool {
  @has_quit or (@state is :on_stage(play) and play.phase() is :over(_))
}

pub fn Session.respond(edit self, line: Str) -> List<Text> {
  if line.is_blank() { return [@prompt()] }
  command =
    command.parse(line) else return ["That isn't a command. Type help for the list.", @prompt()]
  @obey(command) catch refusal { [refusal.message, @prompt()] }
}

fn Session.obey(edit self, command: Command) -> List<Text> {
  // A command that's refused changes nothing, not even the rival's luck.
  claim if fails { identical(self, old self) }

  known = @record.size
  match command {
    :step(from, to) => {
      play = @scene_in_progress()
      @take_your_turn(play, :step(referee.check_step(play.stage, from, to)))
    }
    :wait => @take_your_turn(@scene_in_progress(), :wait)
    :swap(first, second) => {
      var interval = @interval()
      interval.swap(referee.check_swap(interval.preview().stage, first, second))
      return @rehearse(interval)
    }
    :reset => {
      var interval = @interval()
      interval.reset()
      return @rehearse(interval)
    }
    :ready => @raise_curtain(@interval())
    :show(topic) => return @show(topic)
    :quit => {
      @has_quit = true
      return []
    }
  }

  @screen(news: @record[known..])
}

fn Session.show(self, topic: Topic) -> List<Text> {
  lines = match topic {
    :stage => return @screen(news: [])
    :moves => view.your_moves(@scene_in_progress().stage)
    :record => @record
    :rules => guide.rules()
    :help => guide.help()
  }

  lines + [@prompt()]
}

fn Session.scene_in_progress(self) -> Play {
  :on_stage(play) = @state else fail Refusal { message: "Nobody moves while the curtain is down." }
  play
}

fn Session.interval(self) -> Interval {
  :behind_curtain(interval) = @state else fail Refusal { message: "The curtain isn't down." }
  interval
}

fn Session.take_your_turn(edit self, play: Play, move: Move) {
  @give_rival_its_turn(@perform(play, move))
}

// Carries on from `play` until the player is needed.
fn Session.give_rival_its_turn(edit self, play: Play) {
  latest = if play.phase() == :turn(:rival) {
    @perform(play, search.best_move(play, @level.move_depth, edit @rng))
  } else {
    play
  }

  @state = if latest.phase() is :curtain {
    :behind_curtain(Interval.begin(latest, @level, edit @rng))
  } else {
    :on_stage(latest)
  }
}

// Records a move, and returns the play after it.
fn Session.perform(edit self, play: Play, move: Move) -> Play {
  var next = copy play

  // allow(slow-guard): every move that's really played should be checked against the rules.
  next.make_move(move)
  @record += record.move_lines(play, move, next)
  next
}

fn Session.rehearse(edit self, take interval: Interval) -> List<Text> {
  heads = view.your_heads(interval.preview().stage)
  @state = :behind_curtain(interval)
  [heads, @prompt()]
}

fn Session.raise_curtain(edit self, interval: Interval) {
  next = interval.finish()
  @record += record.scene_lines(interval.play.stage, next)
  @give_rival_its_turn(next)
}

// The news goes below the picture, where a short terminal still shows it.
pub fn Session.screen(self, news: [Text]) -> List<Text> {
  (play, dangers) = match @state {
    :on_stage(play) => (play, view.threats(play.stage))
    :behind_curtain(interval) => (interval.preview(), view.exposure(interval.preview().stage))
  }

  var lines: List<Text> = [""]
  lines += view.picture(play)
  if not news.is_empty() { lines += [""] + news }
  if not @is_over() { lines += ["", @status()] + dangers + [@prompt()] }
  lines
}

fn Session.status(self) -> Text {
  match @state {
    :on_stage(play) => {
      length = scene_length(play.scene)
      move = length - play.moves_left_in_scene() + 1
      "Scene {play.scene} of {scene_count}, move {move} of {length}. {view.score(play)}"
    }
    :behind_curtain(interval) => {
      play = interval.play
      leader = if play.mover() == :you { "You lead" } else { "It leads" }
      "The rival has sealed its swaps. {leader} scene {play.scene + 1}. {view.score(play)}"
    }
  }
}

fn Session.prompt(self) -> Text {
  match @state {
    :on_stage(_) => "Your move? (FROM TO, wait, moves, help)"
    :behind_curtain(_) => "Your swaps? (swap SQUARE SQUARE, swap SQUARE HEAD, reset, ready)"
  }
}
