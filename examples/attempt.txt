# A made-up try at drill.txt. It clips the dashes of two Os, runs H into E, leaves out an L and a
# space, and stops early.
+300 -100 +300 -100 +300 -300             # H
+100 -100 +100 -100 +100 -300             # E
+100 -100 +100 -100 +300 -100 +100 -300   # L
+100 -100 +300 -100 +300 -700             # O
+100 -100 +300 -100 +300 -100 +300 -300   # F
+100 -100 +100 -100 +100 -100 +100 -300   # R
+100 -100 +130 -100 +130 -300             # O
+100 -100 +300 -100 +100 -100 +300 -300   # M
+100 -100 +100 -100 +300 -300             # T
+300 -100 +300 -100 +300 -300             # H
+100 -100 +100 -100 +100 -700             # E
+100 -100 +130 -100 +130 -300             # O
+100 -100 +100 -100 +300 -100 +100 -300   # L
+100 -100 +100 -100 +100 -100 +300 -700   # D
+300 -100 +300 -100 +100 -300             # S
+300 -100 +300 -100 +300 -120             # H
+100 -100 +100 -100 +100 -300             # E
+100 -100 +100 -100 +100 -100 +300        # D
