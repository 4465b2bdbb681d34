# Heads Will Swap

Heads Will Swap is a capture game for the terminal. You work five puppets on a stage of 5 by 5
squares, against a computer rival that searches ahead. A puppet's body sets how it moves, its head
sets whom it can defeat, and between scenes both sides secretly swap their heads around.

It's for fans of abstract strategy games who also enjoy outguessing an opponent. A play takes at
most 16 moves a side.

## A first play
Build the game, and start it with a seed, so that the rival plays as it does here.

    stet build
    tmp/main --level normal --seed 2

It prints the stage. Your puppets are in capitals, with each head above the way that its body moves.

```text
HEADS WILL SWAP. Type rules to learn the game, or help for the commands.

  +--------+--------+--------+--------+--------+
5 | wolf   | fool   | king   | granny | devil  |  king   beats wolf, granny
  | hops   | walks  | slides | walks  | hops   |  wolf   beats granny, fool
  +--------+--------+--------+--------+--------+  granny beats fool, devil
4 |        |        |        |        |        |  fool   beats king, devil
  |        |        |        |        |        |  devil  beats king, wolf
  +--------+--------+--------+--------+--------+
3 |        |        |*      *|        |        |  YOURS are in capitals.
  |        |        |*      *|        |        |
  +--------+--------+--------+--------+--------+  * Spotlight: c3
2 |        |        |        |        |        |    In scene 2: c3
  |        |        |        |        |        |
  +--------+--------+--------+--------+--------+
1 | WOLF   | FOOL   | KING   | GRANNY | DEVIL  |
  | HOPS   | WALKS  | SLIDES | WALKS  | HOPS   |
  +--------+--------+--------+--------+--------+
      a        b        c        d        e
Rival's box: empty
Your box: empty

Scene 1 of 7, move 1 of 2. Applause: you 0, rival 0.
You threaten: nothing
Rival threatens: nothing
Your move? (FROM TO, wait, moves, help)
```

Type `c1 c3` to slide your king into the spotlight. The rival answers, and that ends the short first
scene. The stage is drawn again, with this below it:

```text
  1. You:   KING slides c1-c3
  2. Rival: fool walks b5-b4
     Curtain. You hold the spotlight on c3.

The rival has sealed its swaps. You lead scene 2. Applause: you 1, rival 0.
In your reach: KING c3 > king c5
In the rival's reach: fool b4 > KING c3, king c5 > KING c3
Your swaps? (swap SQUARE SQUARE, swap SQUARE HEAD, reset, ready)
```

Type `swap a1 c3` to exchange the heads of those two puppets.

```text
Your heads: KING a1, FOOL b1, WOLF c3, GRANNY d1, DEVIL e1
Your swaps? (swap SQUARE SQUARE, swap SQUARE HEAD, reset, ready)
```

Type `ready` to raise the curtain. Below the new stage, you see what both sides did:

```text
Scene 2
     Your heads:    a1 WOLF to KING, c3 KING to WOLF
     Rival's heads: a5 wolf to granny, b4 fool to devil, c5 king to wolf,
         d5 granny to fool, e5 devil to king

Scene 2 of 7, move 1 of 5. Applause: you 1, rival 0.
You threaten: nothing
Rival threatens: devil b4 > WOLF c3
Your move? (FROM TO, wait, moves, help)
```

The puppet on b4 now wears the devil, which beats your wolf, so you had better move away. Play on,
or type `quit`.

## The rules
- **Bodies.** A walker steps to any of its eight neighbors, a hopper leaps like a knight, and a
  slider runs like a rook. You may also wait.
- **Heads.** You capture by moving onto an enemy whose head yours beats. Each beats the next two in
  the circle **king, wolf, granny, fool, devil**, and twins can't hurt each other. Each side starts
  with one head of each face.
- **Scenes.** There are seven. The first is one move each, and the rest are five moves in all. Turns
  always alternate, so whoever ends a scene moves second in the next.
- **The curtain** falls between scenes, and both sides rearrange their heads as they like, in secret.
  A captured puppet goes into its captor's prop box, and the captor may wear its head from then on.
  Its body never returns.
- **Winning.** A capture earns 2 applause, and standing in the spotlight as a scene ends earns 1.
  Three captures win at once. Otherwise the side with more applause wins, and a tie is a draw.

## Playing
| Option | What it does |
|-|-|
| `--level easy`, `normal` or `hard` | It sets how hard the rival tries. The default is `normal`. |
| `--second` | It lets the rival open. |
| `--seed N` | It makes the rival's choices repeatable. Without it, each play gets a new seed. |
| `--notes` | It follows the final record with the prompter's notes on your moves. |

The program prints the stage and both sides' threats before each of your moves, and the whole record
at the end.

| When | Type | To |
|-|-|-|
| In a scene | `b1 b2` | move or capture |
| | `wait`, `moves` | let your turn go by, or list your moves |
| Behind the curtain | `swap a1 c1` | exchange two puppets' heads |
| | `swap a1 fool` | give a puppet that head, from your box if one is there |
| | `reset`, `ready` | take back your swaps, or raise the curtain |
| Any time | `undo` | take back your latest move |
| | `hint`, `notes` | ask the prompter for advice, or for your mistakes so far |
| | `stage`, `record`, `rules`, `help`, `quit` | |

`quit` or Ctrl-D prints the record and the seed. Ctrl-C ends the program at once, with no record.

You can repeat a play from its record. With the same options, `--seed` and moves, and the same faces
on your puppets in each scene, you get the same record and notes, whichever swaps put the faces there.

The game is best in a terminal of at least 80 by 34. In a shorter one, news can push the top of the
stage out of sight, and `stage` shows the stage again without the news.

## Taking back a move
`undo` takes back your latest move, which may be a wait, and all that has happened since. That
includes the rival's answer and, if the curtain has fallen, your swaps behind it. It's your turn
again, and the screen says what was taken back.

    Took back move 5: c3xc5.

The move is gone from the record and the notes. If you make it again, the rival answers just as it
did. Repeat `undo` to go further back, as far as your first move of the scene. **It doesn't go back
past a curtain that has risen,** because you'd then choose your swaps knowing the rival's. It doesn't
take back the rival's opening move either, or reopen a play that's over.

## The prompter
The prompter is your adviser. Asking it changes nothing, and it never sees the rival's sealed swaps.

**`hint` in a scene** lists your moves by their outlooks, best first.

    Outlooks for scene 4:
      win: b4xa5, b4xc4, c2-d1
      +1: b4-a3, b4-c3, wait
      loss: a1-b3

A move's outlook is the best result that you can be sure of as this scene ends, however the rival
plays. It's `win`, `draw` or `loss` if the play is over by then, and otherwise your total applause
minus the rival's, with this scene's spotlight counted. Make the move and keep picking from the top
line, and the scene ends at least that well. Outlooks are exact, and the same at every level. But
**they don't look past the curtain**, so a move on the top line may leave you badly placed for the
next scene.

**`hint` behind the curtain** lists the heads that the rival holds, and counts how many of them each
of your faces beats and loses to. It then gives each side's chance of having a threat as the curtain
rises, if you wear the heads that your swaps so far give you and the rival's are dealt at random. The
real rival chooses its heads, so these are only a guide.

**`notes`** lists each move of yours whose outlook was worse than the best that you had, whether or
not you asked for a hint.

    Notes on your moves:
      4. d2-d3 (-4). Best (-2): b1-b2, b1-c2

## What's proved
`stet prove` proves these of every play. They're about how the game obeys a command once it has been
read, and not about the words that it prints.
- **Puppets.** Every head and body exists exactly once, and no two puppets share a square.
- **Moves.** A move is accepted exactly when the rules allow it, and the threats that are found are
  exactly the possible captures. You can always wait, and a refused line changes nothing.
- **Swaps.** Heads change only as the curtain rises, and each side keeps to those that it holds. You
  may swap any two of your puppets by their squares, and you get the heads that you chose.
- **Secrecy.** The rival seals its swaps before you make yours, and no reply behind the curtain
  depends on them.
- **Winning.** Turns, scenes, applause and the ending follow the rules above.
- **The rival** makes only legal moves, and never passes up one that wins at once.
- **The prompter** works out exactly the best result that you can be sure of after each move. Asking
  it changes nothing.
- **Undo** puts everything back as it was before your latest move, but never past a risen curtain.
- **No crash or hang.** Working out a reply always finishes, and never crashes unless memory or stack
  runs out.

## What's only tested
`stet test --scripts` tries these on fixed cases or on random plays.
- The options and your lines are read correctly, the opening position and the exit codes are right,
  and the program stops when the play is over.
- What's printed is right and fits the terminal. That includes the stage, the threats, the record,
  the refusals, the hints and the notes.
- Every other way of naming a swap is accepted when it should be.
- The counts and chances in a hint behind the curtain are right, and the prompter answers within two
  seconds.
- A play can be repeated from its record, and the seed is new each time and hidden until the end.
- The rival chooses sensible moves and swaps, and normal beats easy. It takes a few minutes to
  check that hard beats normal, so run that by itself with `stet run slow/levels.stet`.

## Finding your way in the code
Start at src/session.stet, which passes each command to the file for its subject. The rules of the
game are in src/stage.stet and src/play.stet, and the rival thinks in src/search.stet and
src/casting.stet. A file's tests are beside it, in a .tests file of the same name. NOTES.md lists
the rules that a change has to keep.
