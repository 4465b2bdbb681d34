// Taking back a move. Each move of yours is kept in the session's history, and `undo` puts the
// session back to the latest one.
part of session

// A move of yours, with the rival's luck and the record as they were just before it.
type Checkpoint { turn: Turn, rng: Rng, record: List<Text> }

fn Session.checkpoint(self, take turn: Turn) -> Checkpoint {
  Checkpoint { turn, rng: @rng, record: @record }
}

fn Session.take_back(edit self) -> List<Text> {
  latest = @history.last() else fail Refusal { message: "There's no move to take back." }
  Turn { play, move } = latest.turn

  // Making the move again would seal the same swaps, and this time you'd know them.
  if play.scene != @play().scene {
    fail Refusal {
      message: "You've seen the rival's swaps since your last move, so it can't be taken back.",
    }
  }

  @state = :on_stage(play)
  @rng = latest.rng
  @record = latest.record
  _ = @history.pop()
  @screen(news: [record.take_back_line(play, move)])
}

// `Session.obey` claims this of every command, with the session as it was and as it is now.
spec fn keeps_rules_of_undo(
  was: Session,
  command: Command,
  is_accepted: Bool,
  now: Session,
) -> Bool {
  keeps_each_move(was, command, is_accepted, now)
    and goes_back_only_by_undo(was, command, is_accepted, now)
}

// Each move of yours is kept for the notes and for undo, with the play that you saw and the luck
// and the record of that moment. Nothing else is kept, and only undo drops any.
spec fn keeps_each_move(was: Session, command: Command, is_accepted: Bool, now: Session) -> Bool {
  if is_accepted and was.state is :on_stage(play) and move_named(command, play) is some(move) {
    kept = Checkpoint { turn: Turn.new(play, move), rng: was.rng, record: was.record }
    identical(now.history, was.history + [kept])
  } else {
    command is :undo or identical(now.history, was.history)
  }
}

// You may undo exactly when you've made a move since the curtain last rose. All is then as it was
// just before your latest. No other command goes back.
spec fn goes_back_only_by_undo(
  was: Session,
  command: Command,
  is_accepted: Bool,
  now: Session,
) -> Bool {
  if command is not :undo { return may_follow(was.state, now.state) }
  has_moved = any kept in was.history { kept.turn.play.scene == play_in(was.state).scene }
  is_accepted == has_moved and if is_accepted { is_before_latest_move(now, was) }
}

spec fn is_before_latest_move(now: Session, was: Session) -> Bool {
  was.history.last() is some(latest)
    and now.state == :on_stage(latest.turn.play)
    and identical(now.rng, latest.rng)
    and now.record == latest.record
    and identical(now.history[..], was.history[..was.history.size - 1])
    and now.level == was.level
    and now.has_quit == was.has_quit
}

// The only way back is to an earlier turn of the same scene, where the same heads were worn.
spec fn is_rewound(before: State, after: State) -> Bool {
  after is :on_stage(now) and is_later_in_scene(now, play_in(before))
}

// Each move that's kept came before the later ones, and before the play in progress.
spec fn leads_up_to(history: [Checkpoint], now: Play) -> Bool {
  every at in 0..history.size {
    is_later(history[at].turn.play, now)
      and every earlier in 0..at { is_later(history[earlier].turn.play, history[at].turn.play) }
  }
}

spec fn is_later(was: Play, now: Play) -> Bool {
  now.scene > was.scene or is_later_in_scene(was, now)
}

// Unless your move ends the play, you can take it back. The whole session is then as it was, even
// the rival's luck, so whatever you type next is answered as if you had never made that move. This
// is a proof, which the game never calls.
pub fn undo_leaves_no_trace(edit session: Session, move: Command) -> ProofOnly<Bool> {
  proved require not session.is_over() and move is :step(_, _) | :wait
  claim succeeds and result

  before = copy session
  _ = session.obey(move) catch _ { return proof_only(identical(session, before)) }
  if session.is_over() { return proof_only(true) }
  _ = session.obey(:undo)
  proof_only(identical(session, before))
}
