Cut 1: 2 pieces
┌───────────┬─────┐
│A A A A A A│B B B│
│           │     │
│A A A A A A│B B B│
│     ┌─────┘     │
│A A A│B B B B B B│
│     │           │
│A A A│B B B B B B│
└─────┴───────────┘
┌───────────┐
│A A A A A A│
│           │
│A A A A A A│
│     ┌─────┤
│A A A│B B B│
│     │     │
│A A A│B B B│
├─────┘     │
│B B B B B B│
│           │
│B B B B B B│
└───────────┘
 A  18 squares, not turned
 B  18 squares, not turned

Tried 408 overlays. No cut has fewer than 2 pieces.
