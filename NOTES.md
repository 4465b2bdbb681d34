# Notes

## Open questions
None.

## Rules that must always hold
1. Every head and every body exists exactly once, on stage or in a prop box, and no two puppets share
   a square.
2. A puppet moves as its body does, whatever head it wears. It's captured only by an enemy that
   reaches it, and whose head defeats its own as both are worn at that moment.
3. Heads change only behind the curtain, and nobody touches a head that the other side holds.
4. At every curtain, any two of my puppets may exchange heads. Every swap of mine that's accepted
   involves at least one of my puppets on stage.
5. The rival settles its swaps without seeing mine. Nothing gives its swaps away before the curtain
   rises, not even the prompter.
6. The threats that I'm shown are exactly the captures that could be made.
7. I always have a move, a line that's mistyped or refused costs me nothing, and the play always
   ends, unless I keep taking moves back.
8. The rival tries to win in every scene, at every level. It makes a move that its search rates best,
   so it never passes up a move that wins at once.
9. An outlook is a promise. If I make that move and then always pick from the hint's top line, the
   scene ends at least that well for me, whatever the rival does. It's the best result of which
   that's true, at every level.
10. Asking changes nothing. The same options, seed and other lines give the same play with or without
    `hint`, `notes` and `--notes`.
11. A move that's taken back leaves no trace. The play, the record and the notes go on exactly as if I
    had never made it, so if I make it again, the rival answers just as it did.
12. A play can be repeated from its record. The same options, seed and moves, with the same faces on
    my puppets in each scene, give the same record and notes, whichever swaps put those faces there.

## Other rules
### The play and the screen
- The spotlight is on c3 in scenes 1 to 3, on b3 in scenes 4 and 5, and on d3 in scenes 6 and 7.
- A threat is a capture that could be made if it were that side's turn, even if the curtain will
  fall first.
- Behind the curtain, the picture has my new heads, the rival's old ones and the coming scene's
  spotlight. In place of the threats, it lists who is in reach of whom, whatever their heads.
- When the rival sees nothing to gain by swapping, it may keep its heads. It's fine for the easy
  rival to be easy to guess.
- The rival chooses its swaps as if my box listed its heads in the order king, wolf, granny, fool,
  devil, however the screen lists them.

### What I type
- Commands may be in either case. A move may be written `b1b2`, `b1-b2` or `b1xb2`, and `pass` means
  `wait`.
- A swap may name either head by its square or by its face. A face means the head in my box first,
  even if I wear its twin. If two of my puppets wear it and none is in my box, I'm asked for a square.
- A swap of two different faces that are both in my box is refused with "Both of those heads are in
  your box. Name a square."
- `undo` is refused with "There's no move to take back." if the record has no move of mine. If the
  curtain has risen since my latest one, it's refused with "You've seen the rival's swaps since your
  last move, so it can't be taken back.", even if the rival changed nothing.

### The prompter
- `hint` and `notes` take two seconds at most, and are followed by the usual prompt.
- A hint in a scene lists every legal move once. Within a line, moves go alphabetically by the square
  that they leave and then by the one that they reach, with `wait` last. A win is best and a loss is
  worst, however soon they come.
- A hint behind the curtain counts heads on stage and in the boxes alike, and lists them in the order
  king, wolf, granny, fool, devil. Its chances count twins as separate heads, don't depend on who
  leads the scene, and are rounded down to a whole percent.
- Notes go in the order of play, and are numbered and padded as in the record. Each gives the whole
  top line of the hint at that moment. If there are none, just "No notes." is printed.

### Leaving
- The seed would give away the rival's swaps, so it's printed only with the final record.
- With `--notes`, a blank line and the notes follow the final record, whether the play finishes, I
  quit or the input ends. Input that can't be read gets neither the record nor the notes.
- `quit` and the end of the input both exit with 0. A wrong option exits with 2, input that can't be
  read with 1, output that can't be written with 101, and a closed pipe with 141. Nothing is saved.
