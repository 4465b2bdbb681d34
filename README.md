# Heads Will Swap

A capture game for the terminal. You work five puppets on a stage of 5 by 5 squares, against a
computer that searches ahead. A puppet's body sets how it moves, its head sets whom it can defeat,
and between scenes both sides secretly swap their heads around.

    stet build
    tmp/main
    tmp/main --level hard --second --seed 7

The levels are `easy`, `normal` and `hard`. `--second` lets the rival open. With the same `--seed`,
the rival answers the same moves in the same way.

## The rules
- **Bodies.** A walker steps to any of its eight neighbors, a hopper leaps like a knight, and a
  slider runs like a rook. You may also wait.
- **Heads.** You capture by moving onto an enemy whose head yours beats. Each beats the next two in
  the circle **king, wolf, granny, fool, devil**, and twins can't hurt each other.
- **Scenes.** There are seven. The first is one move each, and the rest are five moves in all. Turns
  always alternate, so whoever ends a scene moves second in the next.
- **The curtain** falls between scenes, and both sides rearrange their heads as they like, in secret.
  A captured puppet goes into its captor's prop box, and the captor may wear its head from then on.
- **Winning.** A capture earns 2 applause, and standing in the spotlight as a scene ends earns 1.
  Three captures win at once. Otherwise the side with more applause wins, and a tie is a draw.

## Playing
The program prints the stage and both sides' threats before each of your moves, and the whole record
at the end. Your puppets are in capitals.

| When | Type | To |
|-|-|-|
| In a scene | `b1 b2` | move or capture |
| | `wait`, `moves` | let your turn go by, or list your moves |
| Behind the curtain | `swap a1 c1` | exchange two puppets' heads |
| | `swap a1 fool` | give a puppet that head, from your box if one is there |
| | `reset`, `ready` | take back your swaps, or raise the curtain |
| Any time | `stage`, `record`, `rules`, `help`, `quit` | |

## What's proved
- Every head exists exactly once, and no two puppets share a square. Each body has a single entry,
  so it's on one square or in one box.
- A move changes no head, and moves one puppet of the side whose turn it is. It removes only an enemy
  on the square that it reaches, whose head the mover's defeats as both are worn then.
- Swaps are made only behind the curtain. They move no puppet, and each side ends up with heads that
  it already held.
- Once the computer's swaps are sealed, nothing that you do behind that curtain changes the heads that
  it gets. The stage that's previewed for you doesn't depend on its swaps, and you get the heads that
  it shows.
- The threats that are found are exactly the captures that the rules allow.
- Your step is accepted exactly when your puppet reaches the square, and that's empty or has an enemy
  that it defeats. You can always wait on your turn, and a refused step or swap changes nothing.
- A play is over after 32 moves at most.

## What's only tested or checked
- Which squares each body reaches, and the list of legal steps, are tested against a separate model.
  Every move that's made, the computer's too, is checked against the rules as the program runs.
- That the computer's swaps are sealed once, as the curtain falls, and that the screen shows only the
  preview until it rises, are tested.
- So are whose turn it is, whose box a captured puppet goes to, applause, who wins, reading commands,
  all that's printed, and the search, which is compared with plain minimax.
