// How hard the computer tries.

// It looks `move_depth` moves ahead during a scene. Behind the curtain it weighs `swap_breadth`
// arrangements for each side, and looks `swap_depth` moves into the next scene for each pair.
pub table Level | move_depth: Int | swap_breadth: Int | swap_depth: Int {
  easy          | 1               | 3                 | 1
  normal        | 2               | 12                | 2
  hard          | 5               | 32                | 3
}

// A harder level looks further ahead and weighs more arrangements than an easier one.
claim every easier: Level, harder: Level {
  if Int(easier) < Int(harder) {
    easier.move_depth < harder.move_depth
      and easier.swap_breadth < harder.swap_breadth
      and easier.swap_depth < harder.swap_depth
  }
}
