# Reviews

## 2027-01-07, at e861b8e (a second look after `undo`)
**One small bug.**

### Bug: the same seed, moves and heads can get a different answer from the rival
Start with `--seed 156`, and type these lines twice: once as they are, and once with `swap e5 king`
and `swap e5 devil` in place of the dots. Those two try a head from the box on e5, and put its own
face back.

    c1 c3, swap c3 b1, ready, c3 c5, e1 d3, d3 e5, ..., ready, b1 c2, c2 c3, swap c3 a1, ready, e5 d3

**The right answer** is the same play both times. README.md says "With the same `--seed`, the rival
answers the same moves in the same way." The moves are the same, every puppet wears the same face in
every scene, and the box holds the same two faces, though it lists them the other way round. No rule
depends on that order. Both records say "Your heads: no change" for scene 3, and agree to move 12.

**The program** goes two ways in scene 4:

    Without them:  Rival's heads: a5 granny to fool
                   14. Rival: wolf walks d5-c4
    With them:     Rival's heads: a5 granny to fool, b5 fool to granny, d5 wolf to fool
                   14. Rival: fool walks d5-e4

So a play can't always be repeated from its printed record and seed, as you would to try a better
move from the notes. Of 528 plays that I typed in again from their records, 2 went differently. I
saw it only with two heads in my box, at every level. There, reordering the box changed the rival's
swaps at the next curtain in 31 of 78 plays. Typing exactly the same lines did always repeat a play,
and no secret gets out. Whoever fixes it should mind that the tickets ask for seeded plays to stay as
they are.

### For the owner to decide
The two points of the review below still stand, and these are new.
1. **The screen doesn't fit a terminal of 24 rows.** It's usually 27 to 29 lines, and was up to 32.
   At 80 by 24, with `--seed 2`, the column letters have scrolled off before the first move. After
   `b1 b2` and `ready`, so have rank 5 and the heads on rank 4. README.md names no size.
2. **Ctrl-C ends the play with no record, seed or notes,** though `quit` and Ctrl-D print them. Try
   `--notes`, `b1 b2` and Ctrl-C. Without `--seed`, that play can't be repeated.

### What I tried
- A real terminal: Ctrl-C, Ctrl-D on an empty and a half-typed line, stopping and continuing, a
  resize signal, a hangup, pasted lines, an arrow key, non-blocking input, and 70 seconds of silence.
- 528 whole plays by a player that tries to win, at every level and with either side opening. Each
  printed the same bytes as the build from before the prompter (19eba20). With `hint` after every
  line and `--notes`, each matched the build from before `undo` (996a0d6), as rule 15 asks. No line
  was over 80 columns.
- The levels. Following the hints, with random swaps, that player won 60 of 120 plays on easy, 33 of
  120 on normal and 1 of 24 on hard. `slow/levels.stet`, which the gate leaves out, passes: hard won
  24 of 30. After the first curtain, hard kept its heads 9% of the time, normal 17% and easy 53%.
- 50,000 moves that were each undone (6 s), and 5,001 swaps at one curtain (0.1 s).
- Options that are repeated, shortened or written with `=`, and moves with odd spaces, dashes and
  accents.

## 2027-01-07, at b9a2264 (after `undo`)
**No bug found.**

### For the owner to decide
1. **`undo` stops at a curtain that has risen, though the ticket sets no limit.** So a better move
   that `notes` shows can't be tried once you've said `ready`, which was one of the ticket's two
   reasons for `undo`. With `--seed 2`, type `b1 b2`, `ready`, `notes` and `undo`. The notes say
   "1. b1-b2 (-1). Best (+1): c1-c3", and `undo` says "You've seen the rival's swaps since your last
   move, so it can't be taken back." It's deliberate: going back would let you choose your swaps
   knowing the rival's. See the open question in NOTES.md.
2. **Following every hint can lose quickly, and the notes then find no fault.** With
   `--seed 11 --notes`, type `c1-c3`, `ready`, `c3xc5`, `b1-b2`, `b2-c3`, `ready` and `a1-b3`. Each move
   is the first on the hint's top line. The rival wins at move 10, and the program prints "No notes."
   Playing that way, with no swaps, lost 26 of 30 plays on normal. It's deliberate too: outlooks
   don't look past the curtain, as README.md and `help` say, and the notes don't judge swaps.

### What I tried
- 1,643 random plays of the built program, at every level and with either side opening, against a
  separate model of the rules. They reached all five endings. The picture, the boxed heads, the
  applause, the threats, the swaps that were accepted and the notes all agreed. So did about 16,900
  hints with the model's own search, and 1,800 hints behind the curtain with dealing every order.
- About 8,000 undos in those plays, at both prompts, repeated, and after captures and swaps. A move
  that was made again got the same answer. Each play ended with the same record and notes when it
  was run again without its undone moves, hints and refused lines.
- The 7 cases of the ticket and the 13 examples, which match byte for byte.
- Odd lines: `undo x`, capitals, CRLF, no final newline, a byte order mark, a NUL, bytes that aren't
  UTF-8, commands at the wrong prompt, and the program's own output. Also the largest and smallest
  seeds, wrong options, closed input, and output that's closed or full.
- Guessing the rival's swaps at the first curtain, over 80 to 200 seeds for each of three openings.
  Easy keeps its heads about half of the time, which NOTES.md allows. Normal and hard are well mixed.
- Time. In those plays, the slowest reply on hard took 1.4 s, and the slowest hint or notes 0.1 s.
