# Notes

## Open questions
None.

## Rules that must always hold
1. Every head and every body exists exactly once, on stage or in a prop box, and no two puppets share
   a square.
2. A puppet is captured only by an enemy that reaches it, and whose head defeats its own as both are
   worn at that moment.
3. A puppet moves as its body does, whatever head it wears.
4. Heads change only behind the curtain, and nobody touches a head that the other side holds.
5. The computer settles its swaps without seeing mine, and I don't see its swaps until the curtain
   rises.
6. The threats that I'm shown are exactly the captures that could be made.
7. I always have a move, a mistyped line costs me nothing, and the play always ends, unless I keep
   taking moves back.
8. Every swap of mine that's accepted involves at least one of my puppets on stage, and a refused one
   costs me nothing.
9. Any two of my puppets may exchange heads, at every curtain.
10. The rival tries to win in every scene, at every level. It makes a move that its search rates best,
    so it never passes up a move that wins at once.
11. An outlook is a promise. If I make that move and then always pick from the hint's top line, the
    scene ends at least that well for me, whatever the rival does. It's the best result of which
    that's true, at every level.
12. Asking changes nothing. The same options, seed and other lines give the same play with or without
    `hint`, `notes` and `--notes`.
13. The prompter never gives away the rival's sealed swaps.
14. A move that's taken back leaves no trace. The play, the record and the notes go on exactly as if I
    had never made it, so if I make it again, the rival answers just as it did.
15. A play can be repeated from its record. The same options, seed and moves, with the same faces on
    my puppets in each scene, give the same record and notes, whichever swaps put those faces there.

## Other rules
- A captured puppet goes into its captor's box. The captor may wear the head from the next curtain
  on, and the body never returns.
- Each side starts with the same five faces. That makes ten heads and ten bodies.
- The play ends as README.md says: with a third capture, or on applause after seven scenes.
- When the rival sees nothing to gain by swapping, it may keep its heads. It's fine for the easy
  rival to be easy to guess.
- At every curtain, the rival chooses its swaps as if your box listed its heads in the order king,
  wolf, granny, fool, devil. It takes its own box as it is, and neither box is reordered on screen.
- The spotlight is on c3 in scenes 1 to 3, on b3 in scenes 4 and 5, and on d3 in scenes 6 and 7.
- On every screen, the column letters come just under the stage's bottom border, before "Rival's box".
- Behind the curtain, the picture has your new heads, the rival's old ones and the coming scene's
  spotlight. In place of the threats, it lists who is in reach of whom, whatever their heads.
- A threat is a capture that could be made if it were that side's turn, even if the curtain will
  fall first.
- Commands may be in either case. A move may be written `b1b2`, `b1-b2` or `b1xb2`, and `pass` means
  `wait`. A swap may name either head by its square or by its face.
- If two of your puppets wear the face that a swap names, and none is in your box, you're asked for a
  square.
- A face means the head in your box first. A swap of two different faces that are both in your box is
  refused with "Both of those heads are in your box. Name a square.", whether or not you wear them
  too. A puppet may still exchange its head for a twin from your box.
- `undo` takes back your latest move and all that has happened since, including the fall of the
  curtain and your swaps behind it. It prints the screen with a line such as
  "Took back move 5: c3xc5." as its news. Lines that weren't moves don't count, and nor does the
  rival's opening move.
- `undo` is refused with "There's no move to take back." if the record has no move of yours. If the
  curtain has risen since your latest one, it's refused with "You've seen the rival's swaps since your
  last move, so it can't be taken back.", even if the rival changed nothing.
- `hint` and `notes` take two seconds at most, and are followed by the usual prompt.
- A hint in a scene lists every legal move once, with a line for each outlook, best first. Within a
  line, moves go alphabetically by the square that they leave and then by the one that they reach,
  with `wait` last. A win is best and a loss is worst, however soon they come.
- A hint behind the curtain counts heads on stage and in the boxes alike, and lists them in the order
  king, wolf, granny, fool, devil. Its chances count twins as separate heads, don't depend on who
  leads the scene, and are rounded down to a whole percent.
- Notes go in the order of play, and are numbered and padded as in the record. Each gives the whole
  top line of the hint at that moment. If there are none, just "No notes." is printed.
- With `--notes`, a blank line and the notes follow the final record, whether the play finishes, you
  quit or the input ends. Input that can't be read gets neither the record nor the notes.
- The seed would give away the rival's swaps, so it's printed only with the final record.
- `quit` and the end of the input both print the record and exit with 0. A wrong option exits with 2,
  input that can't be read with 1, output that can't be written with 101, and a closed pipe with 141.
  Nothing is saved.
