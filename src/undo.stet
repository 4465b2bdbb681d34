// A proof that a move that's taken back leaves no trace. The game never calls anything here.
part of session

// Unless your move ends the play, you can take it back. The whole session is then as it was, even
// the rival's luck, so whatever you type next is answered as if you had never made that move.
pub fn undo_leaves_no_trace(edit session: Session, move: Command) -> ProofOnly<Bool> {
  proved require not session.is_over() and move is :step(_, _) | :wait
  claim succeeds and result

  before = copy session
  _ = session.obey(move) catch _ { return proof_only(identical(session, before)) }
  if session.is_over() { return proof_only(true) }
  _ = session.obey(:undo)
  proof_only(identical(session, before))
}
