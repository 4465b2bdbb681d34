import server/scenarios
import ./main { answers, move_prompt, with_game }

test "rules tells the whole game" with scenarios {
  with_game(() => {
    expected = """
      BODIES set how a puppet moves. A walker steps to any neighboring square, even
      diagonally. A hopper leaps like a knight. A slider runs like a rook.

      HEADS set whom it can capture, by moving onto them. Twins are harmless.
        king   beats wolf, granny
        wolf   beats granny, fool
        granny beats fool, devil
        fool   beats king, devil
        devil  beats king, wolf

      SCENES are five moves long, apart from the first, which is one move each. Turns
      always alternate, so whoever ends a scene moves second in the next.

      THE CURTAIN falls between scenes, and both sides secretly rearrange their heads.
      A puppet that you capture goes into your prop box, and you may wear its head
      from the next curtain on. Its body stays in the box.

      APPLAUSE is 2 for a capture, and 1 for standing in the spotlight (*) as the
      curtain falls. Capture three puppets to win at once. Otherwise, whoever has more
      applause after seven scenes wins.
      """
    expect answers("--seed 2", "", "rules\n").join("\n") == "{expected}\n{move_prompt}"
  })
}

test "help lists every command" with scenarios {
  with_game(() => {
    expected = """
      During a scene
        b1 b2         move a puppet, or capture with it
        wait          let your turn go by
        moves         list your legal moves
        hint          give each move's outlook: the best result that you can be
                      sure of as this scene ends, as a win, a draw, a loss or your
                      lead in applause. It doesn't look past the curtain.
      Behind the curtain
        swap a1 c1    exchange the heads of two of your puppets
        swap a1 fool  give a puppet that head, from your box if one is there
        hint          weigh your heads against the rival's, and give each side's
                      chance of a threat if the rival's are dealt at random
        reset         take back all of these swaps
        ready         raise the curtain
      At any time
        undo          take back your latest move and all that has happened since.
                      Repeat it to go further, but not past a curtain that has
                      risen, since you've seen the rival's swaps.
        stage         show the stage and the threats again
        record        show the play so far
        notes         list your moves so far whose outlook was worse than the best
        rules, help, quit
      """
    expect answers("--seed 2", "", "HELP\n").join("\n") == "{expected}\n{move_prompt}"
  })
}
