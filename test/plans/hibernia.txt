+2m4 +5d4 w6
+1d4 +1g4
+1d4 +1g4
+1d4 +1g4
.
-2m4 +3f4 +2m5 w12
+1f4 +5d5
+1d5 +2g5 w10
+1d5 +1m5 +1g5
-3m5 +3f5 +3m3
+2f5 +3d3 w24
-1g4 +1f5 +3d3 +3g3 w21
-1g4 +1d3 +1m3 +5d6 +4g6 w15
-4m3 -1g4 +5f3 +5m6 +1d6
-1g5 +1d6 +5d7 +4g7 +1m7 w50
-1g5 -5m6 +4f6 +5m7 +1d7 +5d1 +4g1 +1m1
+1d7 +1d1 +3m1 +5d2 +1g2 w36
+1d1 +2m1 +1d2 +3g2 +1m2 w4
-1g3 -4m7 +4f7 +1d1 +5m2 +1d2
-2m1 -5m2 -1g5 -1g6 -1m7 +3f1 +5f2 w40
-2m1 -1m2 -1g3 +1m7 w70
-1m1 -1g3 -1m7
-1g2 +1m7 +1m1
