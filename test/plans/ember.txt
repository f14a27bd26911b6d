+2m4 +5d4 w24
+1d4 +2g4
+1d4 +2g4
-2m4 +3f4 +2m5 +3d5
w12
-1g4 +2f4 w6
-1g4 +2f4 +2d5 w20
-1g4 +4d5 +3g5 w20
+1d5 +5d6 +4g6
-1g4 -2m5 +5f5 +2m6 +1d6
-1g5 +1d6 +3m6 w50
-2g5 -5m6 +4f6 +5m2 +5d2 +4g2
+1d2 +1m2 +5d1 +4g1 +5d8 +1g8 w36
-6m2 +5f2 +6m1 +1d1 +1d8 +3g8 +1m8 w4
+1d1 +1d8 +3m8 +5d7 +2g7 w35
+1d8 +2m8 +1d7 +2g7 +1m7 w10
-6m1 -2g6 +5f1 +1d8 +5m7 +1d7 +2m0 +5d0 +4g0 w5
-1m7 +1m1 +1d8 +1d0 +4m0 w50
-1m1 -1g2 -1g6 -5m7 -1m8 +2f8 +5f7 +1d0
-3m8 +1d0 w60
-1m0 +2f0 +1m8
-2m0 -1m8
