// Your move, and the rival's answer.
part of session

fn Session.step(edit self, from: Square, to: Square) -> List<Text> {
  proved require not @is_over()

  play = @scene_in_progress()
  @take_your_turn(play, :step(referee.check_step(play.stage, from, to)))
}

fn Session.wait(edit self) -> List<Text> {
  proved require not @is_over()

  @take_your_turn(@scene_in_progress(), :wait)
}

fn Session.scene_in_progress(self) -> Play {
  :on_stage(play) = @state else fail Refusal { message: "Nobody moves while the curtain is down." }
  play
}

fn Session.take_your_turn(edit self, play: Play, move: Move) -> List<Text> {
  proved require @state == :on_stage(play) and play.is_legal(move)

  known = @record.size
  @history.push(@checkpoint(Turn.new(play, move)))
  next = perform(play, move, edit @record)
  @state = give_rival_its_turn(next, @level, edit @rng, edit @record)
  @screen(news: @record[known..])
}

// Carries on from `play` until the player is needed, and adds what happens to the record's lines.
fn give_rival_its_turn(play: Play, level: Level, edit rng: Rng, edit lines: List<Text>) -> State {
  claim is_up_to_you(result)
  claim follows_rivals_turn(play, level, old lines, result, lines)

  latest = if play.phase() == :turn(:rival) {
    perform(play, search.best_move(play, level.move_depth, edit rng), edit lines)
  } else {
    play
  }

  if latest.phase() is :curtain {
    :behind_curtain(Interval.begin(latest, level, edit rng))
  } else {
    :on_stage(latest)
  }
}

// Records a move, and returns the play after it.
fn perform(play: Play, move: Move, edit lines: List<Text>) -> Play {
  proved require play.is_legal(move)

  next = play_after(play, move)
  lines += record.move_lines(play, move, next)
  next
}

// `Session.obey` claims this of every command, with the session as it was and as it is now.
spec fn keeps_rules_of_moves(
  was: Session,
  command: Command,
  is_accepted: Bool,
  now: Session,
) -> Bool {
  accepts_legal_moves(was.state, command, is_accepted)
    and if is_accepted { makes_your_move(was, command, now) }
}

// On your turn you may always wait, and may take any legal step.
spec fn accepts_legal_moves(state: State, command: Command, is_accepted: Bool) -> Bool {
  :on_stage(play) = state else return true
  match command {
    :wait => is_accepted
    :step(from, to) => is_accepted
      == (play.stage.occupant(from) is some(body) and play.is_legal(:step(Step { body, to })))
    else => true
  }
}

// The play moves on. The move that's made is the one that you asked for, and the rival answers with
// at most one. The record gains just those, so it can't hint at swaps that were sealed meanwhile.
spec fn makes_your_move(was: Session, command: Command, now: Session) -> Bool {
  if command is not :wait | :step(_, _) { return true }
  now.state != was.state
    and if was.state is :on_stage(play) and move_named(command, play) is some(move) {
      is_answered(play, move, was.record, now)
    }
}

spec fn move_named(command: Command, play: Play) -> Move? {
  match command {
    :step(from, to) => Move.step(Step { body: try play.stage.occupant(from), to })
    :wait => Move.wait
    else => none
  }
}

spec fn is_answered(play: Play, move: Move, known: [Text], now: Session) -> Bool {
  next = play_after(play, move)
  follows_rivals_turn(
    next,
    now.level,
    known + record.move_lines(play, move, next),
    now.state,
    now.record,
  )
}

// If it was the rival's turn, it has made one legal move that its level's search rates best, and
// that's recorded. Nothing else is new.
spec fn follows_rivals_turn(
  was: Play,
  level: Level,
  known: [Text],
  state: State,
  lines: [Text],
) -> Bool {
  now = play_in(state)
  if was.phase() != :turn(:rival) { return now == was and lines == known }
  any move: Move {
    was.is_legal(move)
      and search.is_rated_best(was, move, level.move_depth)
      and now == play_after(was, move)
      and lines == known + record.move_lines(was, move, now)
  }
}
