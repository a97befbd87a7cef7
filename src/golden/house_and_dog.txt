Cut 1: 11 pieces
                        ┌───────┐       ┌───────┐
                        │ H   H │       │ A   A │
                    ┌───┤       ├───┐   │       │
                    │ K │ H   H │ A │   │ A   A │
                ┌───┘   │       │   └───┘       │
                │ K   K │ H   H │ A   A   A   A │
        ┌───────┼───────┴───────┘               │
        │ F   F │ A   A   A   A   A   A   A   A │
┌───────┘       └───┬───────────────┐       ┌───┴───────┐
│ F   F   F   F   F │ C   C   C   C │ A   A │ J   J   J │
└───┬───────┬───────┘               │       │       ┌───┘
    │ G   G │ C   C   C   C   C   C │ A   A │ J   J │
    │       ├───────┐               ├───────┼───────┤
    │ G   G │       │ C   C   C   C │       │ D   D │
    │       │       ├───────────┬───┤       │       │
    │ G   G │       │ I   I   I │ E │       │ D   D │
    ├───────┴───────┴───┐       │   └───┬───┘       │
    │ B   B   B   B   B │ I   I │ E   E │ D   D   D │
    │                   ├───────┤       └───┐       │
    │ B   B   B   B   B │       │ E   E   E │ D   D │
    │                   │       │           ├───────┘
    │ B   B   B   B   B │       │ E   E   E │
    └───────────────────┘       └───────────┘
        ┌───────┐
        │ J   J │
    ┌───┤       └───┐                                           ┌───────────┐
    │ D │ J   J   J │                                           │ G   G   G │
┌───┘   └───────┬───┴───┐                                       │           │
│ D   D   D   D │ A   A │                                       │ G   G   G │
│               │       │                                   ┌───┴───┬───────┘
│ D   D   D   D │ A   A │                                   │ E   E │
└───────────┬───┘       └───────────────────┬───────────┬───┘       │
            │ A   A   A   A   A   A   A   A │ I   I   I │ E   E   E │
            │               ┌───────────────┤       ┌───┘           │
            │ A   A   A   A │ C   C   C   C │ I   I │ E   E   E   E │
            │       ┌───┐   │               └───────┼───────────┬───┘
            │ A   A │ F │ A │ C   C   C   C   C   C │ B   B   B │
            │       │   └───┤               ┌───────┤           │
            │ A   A │ F   F │ C   C   C   C │ K   K │ B   B   B │
            ├───────┤       ├───────────────┴───┐   │           │
            │ H   H │ F   F │                   │ K │ B   B   B │
            │       │   ┌───┘                   └───┤           │
            │ H   H │ F │                           │ B   B   B │
            │       │   │                           │           │
            │ H   H │ F │                           │ B   B   B │
            └───────┴───┘                           └───────────┘
 A  21 squares, turned halfway round
 B  15 squares, turned a quarter clockwise
 C  14 squares, turned halfway round
 D  9 squares, turned a quarter clockwise
 E  9 squares, turned a quarter counterclockwise
 F  7 squares, flipped left to right, then turned a quarter clockwise
 G  6 squares, turned a quarter clockwise
 H  6 squares, not turned
 I  5 squares, flipped left to right
 J  5 squares, flipped left to right, then turned halfway round
 K  3 squares, turned a quarter counterclockwise

Tried 1,001,719 overlays. Any cut needs at least 4 pieces, and more --effort may find one with fewer than 11.
