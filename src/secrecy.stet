// Proofs that nothing that's printed behind the curtain depends on the rival's sealed swaps. Each
// compares two sessions that differ in those. The game never calls anything here.
part of session

// Both are behind the same curtain. They may differ in the rival's swaps, and in the level and the
// random numbers that chose them.
pub spec fn differ_only_in_secrets(one: Session, another: Session) -> Bool {
  one.state is :behind_curtain(first)
    and another.state is :behind_curtain(second)
    and first.looks_like(second)
    and one.record == another.record
    and one.turns() == another.turns()
    and one.has_quit == another.has_quit
}

pub proof fn screen_keeps_the_secret(one: Session, another: Session, news: [Text]) {
  require differ_only_in_secrets(one, another)

  claim one.screen(news) == another.screen(news)
}

// Any line but `ready` and `undo` gets the same reply from both, even if it's refused. They still
// differ only in secrets afterward, so the same goes for any number of lines.
pub fn reply_keeps_the_secret(
  edit one: Session,
  edit another: Session,
  line: Str,
) -> ProofOnly<Bool> fails nothing {
  proved require differ_only_in_secrets(one, another) and not one.is_over()
  proved require command.parse(line) != :ready and command.parse(line) != :undo
  claim result

  // The prover runs out of steps if it's given all the commands at once.
  match command.parse(line) {
    some(:swap(_, _)) => swap_keeps_the_secret(edit one, edit another, line)
    some(:reset) => reset_keeps_the_secret(edit one, edit another, line)
    some(:show(_)) => topic_keeps_the_secret(edit one, edit another, line)
    else => other_line_keeps_the_secret(edit one, edit another, line)
  }
}

// So does `undo`, and it leaves both with the same play, the same record and the same turns.
pub fn undo_keeps_the_secret(edit one: Session, edit another: Session, line: Str) -> ProofOnly<Bool>
    fails nothing {
  proved require differ_only_in_secrets(one, another) and not one.is_over()
  proved require command.parse(line) == :undo

  // You could read the record before your latest move, so that's no secret either.
  proved require if one.history.last() is some(first) and another.history.last() is some(second) {
    first.record == second.record
  }

  claim result

  spec count = one.history.size
  prove another.history.size == count
  prove if count > 0 {
    one.history[count - 1].turn == one.turns()[count - 1]
      and another.history[count - 1].turn == another.turns()[count - 1]
  }

  first = one.respond(line)
  second = another.respond(line)
  proof_only(
    first == second
      and one.play() == another.play()
      and one.record == another.record
      and one.turns() == another.turns()
  )
}

fn replies_agree(edit one: Session, edit another: Session, line: Str) -> ProofOnly<Bool> {
  proved require not one.is_over() and not another.is_over()

  first = one.respond(line)
  second = another.respond(line)
  proof_only(first == second and differ_only_in_secrets(one, another))
}

fn swap_keeps_the_secret(edit one: Session, edit another: Session, line: Str) -> ProofOnly<Bool> {
  proved require differ_only_in_secrets(one, another) and not one.is_over()
  proved require command.parse(line) is some(:swap(_, _))
  claim result

  replies_agree(edit one, edit another, line)
}

fn reset_keeps_the_secret(edit one: Session, edit another: Session, line: Str) -> ProofOnly<Bool> {
  proved require differ_only_in_secrets(one, another) and not one.is_over()
  proved require command.parse(line) is some(:reset)
  claim result

  replies_agree(edit one, edit another, line)
}

fn topic_keeps_the_secret(edit one: Session, edit another: Session, line: Str) -> ProofOnly<Bool> {
  proved require differ_only_in_secrets(one, another) and not one.is_over()
  proved require command.parse(line) is some(:show(_))
  claim result

  replies_agree(edit one, edit another, line)
}

fn other_line_keeps_the_secret(
  edit one: Session,
  edit another: Session,
  line: Str,
) -> ProofOnly<Bool> {
  proved require differ_only_in_secrets(one, another) and not one.is_over()
  proved require command.parse(line) is none | some(:step(_, _) | :wait | :quit)
  claim result

  replies_agree(edit one, edit another, line)
}
