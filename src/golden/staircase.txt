Cut 1: 2 pieces
┌───────────────────────────────────────────────────────────────────────┬───────────────────────┐
│ A   A   A   A   A   A   A   A   A   A   A   A   A   A   A   A   A   A │ B   B   B   B   B   B │
│                                                                       │                       │
│ A   A   A   A   A   A   A   A   A   A   A   A   A   A   A   A   A   A │ B   B   B   B   B   B │
│                                                                       │                       │
│ A   A   A   A   A   A   A   A   A   A   A   A   A   A   A   A   A   A │ B   B   B   B   B   B │
│                                                                       │                       │
│ A   A   A   A   A   A   A   A   A   A   A   A   A   A   A   A   A   A │ B   B   B   B   B   B │
│                                               ┌───────────────────────┘                       │
│ A   A   A   A   A   A   A   A   A   A   A   A │ B   B   B   B   B   B   B   B   B   B   B   B │
│                                               │                                               │
│ A   A   A   A   A   A   A   A   A   A   A   A │ B   B   B   B   B   B   B   B   B   B   B   B │
│                                               │                                               │
│ A   A   A   A   A   A   A   A   A   A   A   A │ B   B   B   B   B   B   B   B   B   B   B   B │
│                                               │                                               │
│ A   A   A   A   A   A   A   A   A   A   A   A │ B   B   B   B   B   B   B   B   B   B   B   B │
│                       ┌───────────────────────┘                                               │
│ A   A   A   A   A   A │ B   B   B   B   B   B   B   B   B   B   B   B   B   B   B   B   B   B │
│                       │                                                                       │
│ A   A   A   A   A   A │ B   B   B   B   B   B   B   B   B   B   B   B   B   B   B   B   B   B │
│                       │                                                                       │
│ A   A   A   A   A   A │ B   B   B   B   B   B   B   B   B   B   B   B   B   B   B   B   B   B │
│                       │                                                                       │
│ A   A   A   A   A   A │ B   B   B   B   B   B   B   B   B   B   B   B   B   B   B   B   B   B │
└───────────────────────┴───────────────────────────────────────────────────────────────────────┘
┌───────────────────────────────────────────────────────────────────────┐
│ A   A   A   A   A   A   A   A   A   A   A   A   A   A   A   A   A   A │
│                                                                       │
│ A   A   A   A   A   A   A   A   A   A   A   A   A   A   A   A   A   A │
│                                                                       │
│ A   A   A   A   A   A   A   A   A   A   A   A   A   A   A   A   A   A │
│                                                                       │
│ A   A   A   A   A   A   A   A   A   A   A   A   A   A   A   A   A   A │
│                                               ┌───────────────────────┤
│ A   A   A   A   A   A   A   A   A   A   A   A │ B   B   B   B   B   B │
│                                               │                       │
│ A   A   A   A   A   A   A   A   A   A   A   A │ B   B   B   B   B   B │
│                                               │                       │
│ A   A   A   A   A   A   A   A   A   A   A   A │ B   B   B   B   B   B │
│                                               │                       │
│ A   A   A   A   A   A   A   A   A   A   A   A │ B   B   B   B   B   B │
│                       ┌───────────────────────┘                       │
│ A   A   A   A   A   A │ B   B   B   B   B   B   B   B   B   B   B   B │
│                       │                                               │
│ A   A   A   A   A   A │ B   B   B   B   B   B   B   B   B   B   B   B │
│                       │                                               │
│ A   A   A   A   A   A │ B   B   B   B   B   B   B   B   B   B   B   B │
│                       │                                               │
│ A   A   A   A   A   A │ B   B   B   B   B   B   B   B   B   B   B   B │
├───────────────────────┘                                               │
│ B   B   B   B   B   B   B   B   B   B   B   B   B   B   B   B   B   B │
│                                                                       │
│ B   B   B   B   B   B   B   B   B   B   B   B   B   B   B   B   B   B │
│                                                                       │
│ B   B   B   B   B   B   B   B   B   B   B   B   B   B   B   B   B   B │
│                                                                       │
│ B   B   B   B   B   B   B   B   B   B   B   B   B   B   B   B   B   B │
└───────────────────────────────────────────────────────────────────────┘
 A  144 squares, not turned
 B  144 squares, not turned

Tried 3,340 overlays. No cut has fewer than 2 pieces.
