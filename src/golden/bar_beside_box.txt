Cut 1: 5 pieces
┌──────────────┬──────────────┬──────────────┬──────────────┬──────────────┐      ┌──────────────┐
│A  A  A  A  A │C  C  C  C  C │D  D  D  D  D │E  E  E  E  E │B  B  B  B  B │      │A  A  A  A  A │
└──────────────┴──────────────┴──────────────┴──────────────┴──────────────┘      ├──────────────┤
                                                                                  │B  B  B  B  B │
                                                                                  ├──────────────┤
                                                                                  │E  E  E  E  E │
                                                                                  ├──────────────┤
                                                                                  │D  D  D  D  D │
                                                                                  ├──────────────┤
                                                                                  │C  C  C  C  C │
                                                                                  └──────────────┘
 A  5 squares, not turned
 B  5 squares, not turned
 C  5 squares, not turned
 D  5 squares, not turned
 E  5 squares, not turned

Tried 4,680 overlays. No cut has fewer than 5 pieces.
