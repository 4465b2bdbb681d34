# Heads Will Swap

A capture game for the terminal. A puppet's body sets how it moves, and its head sets whom it can
defeat.
