# Reviews

## 2027-01-07, at b9a2264 (after `undo`)
**No bug found.**

### For the owner to decide
1. **`undo` stops at a curtain that has risen, though the ticket sets no limit.** So a better move
   that `notes` shows can't be tried once you've said `ready`, which was one of the ticket's two
   reasons for `undo`. With `--seed 2`, type `b1 b2`, `ready`, `notes` and `undo`. The notes say
   "1. b1-b2 (-1). Best (+1): c1-c3", and `undo` says "You've seen the rival's swaps since your last
   move, so it can't be taken back." It's deliberate: going back would let you choose your swaps
   knowing the rival's. See the open question in NOTES.md.
2. **Following every hint can lose quickly, and the notes then find no fault.** With
   `--seed 11 --notes`, type `c1-c3`, `ready`, `c3xc5`, `b1-b2`, `b2-c3`, `ready` and `a1-b3`. Each move
   is the first on the hint's top line. The rival wins at move 10, and the program prints "No notes."
   Playing that way, with no swaps, lost 26 of 30 plays on normal. It's deliberate too: outlooks
   don't look past the curtain, as README.md and `help` say, and the notes don't judge swaps.

### What I tried
- 1,643 random plays of the built program, at every level and with either side opening, against a
  separate model of the rules. They reached all five endings. The picture, the boxed heads, the
  applause, the threats, the swaps that were accepted and the notes all agreed. So did about 16,900
  hints with the model's own search, and 1,800 hints behind the curtain with dealing every order.
- About 8,000 undos in those plays, at both prompts, repeated, and after captures and swaps. A move
  that was made again got the same answer. Each play ended with the same record and notes when it
  was run again without its undone moves, hints and refused lines.
- The 7 cases of the ticket and the 13 examples, which match byte for byte.
- Odd lines: `undo x`, capitals, CRLF, no final newline, a byte order mark, a NUL, bytes that aren't
  UTF-8, commands at the wrong prompt, and the program's own output. Also the largest and smallest
  seeds, wrong options, closed input, and output that's closed or full.
- Guessing the rival's swaps at the first curtain, over 80 to 200 seeds for each of three openings.
  Easy keeps its heads about half of the time, which NOTES.md allows. Normal and hard are well mixed.
- Time. In those plays, the slowest reply on hard took 1.4 s, and the slowest hint or notes 0.1 s.
