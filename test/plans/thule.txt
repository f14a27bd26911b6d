+2m3 +5d3 w3
+1d3 +1g3
+1d3 +1g3
+1d3 +1g3
+1d3 +1g3
.
-2m3 +2f3 +2m5 w8
+1f3 +3d5 w2
+3d5 +1g5 w2
+1d5 +1m5
+1d5 +2g5 w3
+1d5 +1m5
-4m5 +2f5 +4m2 +1d2
+5d2 +1g2 w14
+1d2 +1m2 +1g2 w2
+1d2 +1m2
-6m2 +3f2 +6m6 +4d6 w2
+3f2 +1d6 w24
+1f2 +2d6 +4g6 w24
-6m6 +5f6 +6m7 +5d7 w3
+1d7 +4g7 +5d1 +1m1 w35
+1d7 +1d1 +2m1 +4g1 w5
+1d1 +3m1 w17
-4m7 +4f7 +2g2 +1d1 +5m0 +5d0 +1g0
-2m1 +6f1 +1m0 +1d0 +3g0 w54
-3m1 -1g3 +1d0 w30
+1d0
-1m7
