Cut 1: 27 pieces
┌──┬──┬──┬──┬──┬──┬──┬──┬──┬──┬──┬──┬──┬──┬──┬──┬──┬──┬──┬──┬──┬──┬──┬──┬──┬──┬──┐
│A │B │C │D │E │F │G │H │I │J │K │L │M │N │O │P │Q │R │S │T │U │V │W │X │Y │Z │AA│
└──┴──┴──┴──┴──┴──┴──┴──┴──┴──┴──┴──┴──┴──┴──┴──┴──┴──┴──┴──┴──┴──┴──┴──┴──┴──┴──┘
┌──┐  ┌──┐  ┌──┐  ┌──┐  ┌──┐  ┌──┐  ┌──┐  ┌──┐  ┌──┐
│A │  │B │  │C │  │D │  │E │  │F │  │G │  │H │  │I │
└──┼──┼──┼──┼──┼──┼──┼──┼──┼──┼──┼──┼──┼──┼──┼──┼──┼──┐
   │Z │  │X │  │V │  │T │  │J │  │K │  │L │  │M │  │N │
┌──┼──┼──┼──┼──┼──┼──┼──┼──┼──┼──┼──┼──┼──┼──┼──┼──┼──┘
│AA│  │Y │  │W │  │U │  │S │  │R │  │Q │  │O │  │P │
└──┘  └──┘  └──┘  └──┘  └──┘  └──┘  └──┘  └──┘  └──┘
 A  1 square, not turned
 B  1 square, not turned
 C  1 square, not turned
 D  1 square, not turned
 E  1 square, not turned
 F  1 square, not turned
 G  1 square, not turned
 H  1 square, not turned
 I  1 square, not turned
 J  1 square, not turned
 K  1 square, not turned
 L  1 square, not turned
 M  1 square, not turned
 N  1 square, not turned
 O  1 square, not turned
 P  1 square, not turned
 Q  1 square, not turned
 R  1 square, not turned
 S  1 square, not turned
 T  1 square, not turned
 U  1 square, not turned
 V  1 square, not turned
 W  1 square, not turned
 X  1 square, not turned
 Y  1 square, not turned
 Z  1 square, not turned
AA  1 square, not turned

Tried 500,524 overlays. No cut has fewer than 27 pieces.
