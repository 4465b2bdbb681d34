# Heads Will Swap

A capture game for the terminal. You work five puppets on a stage of 5 by 5 squares, against a
computer that searches ahead. A puppet's body sets how it moves, its head sets whom it can defeat,
and between scenes both sides secretly swap their heads around.

    stet build
    tmp/main
    tmp/main --level hard --second --seed 7

The levels are `easy`, `normal` and `hard`. `--second` lets the rival open. `--notes` follows the
final record with the prompter's notes on your moves.

You can repeat a play from its record. With the same options, `--seed` and moves, and the same faces
on your puppets in each scene, you get the same record and notes, whichever swaps put the faces there.

## The rules
- **Bodies.** A walker steps to any of its eight neighbors, a hopper leaps like a knight, and a
  slider runs like a rook. You may also wait.
- **Heads.** You capture by moving onto an enemy whose head yours beats. Each beats the next two in
  the circle **king, wolf, granny, fool, devil**, and twins can't hurt each other. Each side starts
  with one head of each face.
- **Scenes.** There are seven. The first is one move each, and the rest are five moves in all. Turns
  always alternate, so whoever ends a scene moves second in the next.
- **The curtain** falls between scenes, and both sides rearrange their heads as they like, in secret.
  A captured puppet goes into its captor's prop box, and the captor may wear its head from then on.
  Its body never returns.
- **Winning.** A capture earns 2 applause, and standing in the spotlight as a scene ends earns 1.
  Three captures win at once. Otherwise the side with more applause wins, and a tie is a draw.

## Playing
The program prints the stage and both sides' threats before each of your moves, and the whole record
at the end. Your puppets are in capitals, and the column letters are under the stage.

The game is best in a terminal of at least 80 by 34. In a shorter one, news can push the top of the
stage out of sight, and `stage` shows the stage again without the news.

| When | Type | To |
|-|-|-|
| In a scene | `b1 b2` | move or capture |
| | `wait`, `moves` | let your turn go by, or list your moves |
| Behind the curtain | `swap a1 c1` | exchange two puppets' heads |
| | `swap a1 fool` | give a puppet that head, from your box if one is there |
| | `reset`, `ready` | take back your swaps, or raise the curtain |
| Any time | `undo` | take back your latest move |
| | `hint`, `notes` | ask the prompter for advice, or for your mistakes so far |
| | `stage`, `record`, `rules`, `help`, `quit` | |

`quit` or Ctrl-D prints the record and the seed. Ctrl-C ends the program at once, with no record.

## Taking back a move
`undo` takes back your latest move, which may be a wait, and all that has happened since. That
includes the rival's answer and, if the curtain has fallen, your swaps behind it. It's your turn
again, and the screen says what was taken back.

    Took back move 5: c3xc5.

The move is gone from the record and the notes. If you make it again, the rival answers just as it
did. Repeat `undo` to go further back, as far as your first move of the scene. **It doesn't go back
past a curtain that has risen,** because you'd then choose your swaps knowing the rival's. It doesn't
take back the rival's opening move either, or reopen a play that's over.

## The prompter
Asking it changes nothing, and it never sees the rival's sealed swaps.

**`hint` in a scene** lists your moves by their outlooks, best first.

    Outlooks for scene 4:
      win: b4xa5, b4xc4, c2-d1
      +1: b4-a3, b4-c3, wait
      loss: a1-b3

A move's outlook is the best result that you can be sure of as this scene ends, however the rival
plays. It's `win`, `draw` or `loss` if the play is over by then, and otherwise your total applause
minus the rival's, with this scene's spotlight counted. Make the move and keep picking from the top
line, and the scene ends at least that well. Outlooks are exact, and the same at every level. But
**they don't look past the curtain**, so a move on the top line may leave you badly placed for the
next scene.

**`hint` behind the curtain** lists the heads that the rival holds, and counts how many of them each
of your faces beats and loses to. It then gives each side's chance of having a threat as the curtain
rises, if you wear the heads that your swaps so far give you and the rival's are dealt at random. The
real rival chooses its heads, so these are only a guide.

**`notes`** lists each move of yours whose outlook was worse than the best that you had, whether or
not you asked for a hint.

    Notes on your moves:
      4. d2-d3 (-4). Best (-2): b1-b2, b1-c2

## What's proved
The proofs are about the game and how it obeys each command. **What goes in and comes out is only
tested:** reading the options, reading your line as a command, wording the reply and printing it, and
stopping when the play is over. Any other gap is named with its rule.
- **Heads and bodies.** Every head is on exactly one body, every body is on one square or in one
  box, and no two puppets share a square. A captured puppet goes into its captor's box, with its
  head.
- **Movement.** A walker, a hopper and a slider reach exactly the squares that the rules give,
  whatever heads they wear, and nobody slides through a puppet.
- **Captures.** A move changes no head, and moves only a puppet of the side whose turn it is. It can
  capture only an enemy on the square where it lands, and only if the head that it's wearing beats
  the one that the enemy is wearing.
- **Threats.** The threats that are found are exactly the captures that the rules allow. Each screen
  is drawn from the play as it stands, and you get a new one after a move, `ready` or `undo`. Behind
  the curtain, it's drawn with your new heads and the rival's old ones.
- **Your turn.** You can always wait. A move is accepted exactly when your puppet reaches the square,
  and the square is empty or has an enemy that it beats. The move that's made is the one that you
  asked for, and the rival makes one move whenever it's its turn. A line that isn't a command, or a
  command that's refused, changes nothing.
- **The curtain.** Heads change only as it rises, and only `ready` raises it. No puppet moves, each
  side ends up with heads that it already held, and yours are where you put them. A curtain that has
  risen never falls again.
- **Your swaps.** At every curtain, you may swap any two of your puppets by naming their squares. You
  may also name a square and then a face, if that face is in your box, or your only head with it is
  on another puppet. A swap exchanges just the two heads that you named, at least one of which is on
  stage, and `reset` takes back all your swaps. That other ways of naming a swap are accepted when
  they should be is only tested.
- **The rival's swaps** are sealed as the curtain falls. Nothing that you do behind it changes them,
  unless you undo your last move. Nor does listing two different faces in your box the other way
  round. That a whole play can be repeated from its record is only tested.
- **Secrecy.** Behind the curtain, the screen, the record and the reply to every line but `ready` are
  the same whatever the rival has sealed. That includes hints, notes, `undo` and refusals. The seed
  would give the swaps away, and that it's new for each play and hidden until the end is only
  tested. The proof doesn't cover how long the rival thinks, or how easily its swaps can be guessed.
- **The rival's moves** are legal, and it never passes up a move that wins at once. It looks ahead as
  many moves as its level allows, but never past the curtain, and makes a move that scores best
  against your best replies. A harder level allows more moves. That the scores are sensible, apart
  from a win at once, is only tested. So is how well it chooses its swaps, at any level.
- **Outlooks.** After a move, you can be sure of its outlook and of nothing better. The prompter ranks
  every legal move by its outlook, best first. If you make a move and then always pick from the top
  of the ranking, the scene ends at least as well as that move's outlook, whatever the rival does.
  That `hint` lists this ranking, with each move once and in order, is only tested.
- **Notes.** Each move of yours is kept until you take it back, and earns a note exactly when it
  wasn't at the top of the ranking. That `notes` lists those moves, with the right outlooks and
  better moves, is only tested.
- **Undo** is accepted exactly when you have a move left to take back in this scene or, behind the
  curtain, in the scene that has just ended. The play, the record, the moves that are kept for the
  notes and the rival's luck are then as they were just before your latest move. No other command
  takes back a move.
- **Asking changes nothing.** `hint` and `notes` leave the play, the record and the rival's luck as
  they were. That `--notes` only adds to the end of the output is only tested.
- **Applause and winning.** Turns alternate, and the scenes are as long as the rules say. A capture
  earns 2 applause, standing in the spotlight as a scene ends earns 1, and nothing else earns any.
  Three captures win at once. Otherwise the play is over after the seventh scene, when more applause
  wins and a tie is a draw.
- **No crash or hang.** Setting up a play and working out the reply to a line always finish, and
  never crash unless memory or stack runs out. That leaves out reading and printing, the first
  screen, and the notes that `--notes` adds.

## What's only tested or checked
- All that's printed is tested: the picture, the boxes, the status line, the record, the refusals
  and the breaking of long lines. In random plays, a model that only reads the screen works out the
  threats from the picture, and they have to be the ones that are listed. It also acts out the
  record, which has to give the stage, and checks each spotlight that's named against the record.
- In random plays, the column letters have to be in sight in 24 rows, and the whole stage in 34.
- Every pair of names in a swap is tried on random stages, and has to be accepted or refused as the
  rules say.
- The counts and chances in a hint behind the curtain are tested. On random stages, the chances are
  compared with a model that deals the heads out one by one.
- Random plays with `undo` have to print the same as a play that's put back to a saved copy instead.
- Random plays are made twice, with different swaps that give your puppets the same faces, and have
  to end with the same record. The notes are compared for some of them.
- Hints and notes are timed against their two seconds, on the slowest stage that a search found.
- The opening position, the options and the exit codes are tested.
- Normal has to beat easy in self-play, and hard has to find a win that the others miss.
  `stet run slow/levels.stet` checks that hard beats normal, which takes about three minutes, so the
  gate leaves it out. The scores that the rival weighs its swaps by are compared with plain minimax.
- Every move and swap is also checked against the rules as the program runs.
