# Notes

## Open questions
- **Whose are the captured heads?** SPEC.md says that both sides rearrange "their heads, including
  captured ones". Here a captured puppet goes into its captor's prop box, and the captor may wear its
  head from the next curtain on. Bodies never come back.
- **Is there one king, or one for each side?** Each side starts with the same five faces, so that the
  start is fair. That makes ten heads and ten bodies, and each of the twenty exists exactly once.
- **How does the play end?** SPEC.md doesn't say. With captures alone, both sides could run away
  forever, so there's a spotlight to fight over and a fixed number of scenes.

## Rules that must always hold
1. Every head and every body exists exactly once, on stage or in a prop box, and no two puppets share
   a square.
2. A puppet is captured only by an enemy that reaches it, and whose head defeats its own as both are
   worn at that moment.
3. A puppet moves as its body does, whatever head it wears.
4. Heads change only behind the curtain, and nobody touches a head that the other side holds.
5. The computer settles its swaps without seeing mine, and I don't see its swaps until the curtain
   rises.
6. The threats that I'm shown are exactly the captures that could be made.
7. I always have a move, a mistyped line costs me nothing, and the play always ends.
