# A simulated beginner, who starts slowly, speeds up and runs letters together. They clip the
# dashes of O, rush on after H, and tap one pattern that isn't a letter.
+500 -177 +460 -173 +486 -235                                 # H
+185 -161 +158 -168 +174 -349                                 # E
+165 -146 +153 -152 +440 -140 +139 -341                       # L
+155 -153 +158 -141 +483 -160 +166 -322                       # L
+151 -132 +314 -130 +292 -1019                                # O
+129 -164 +488 -150 +493 -160 +517 -331                       # F
+145 -145 +141 -152 +143 -166 +131 -307                       # R
+140 -128 +370 -125 +311 -319                                 # O
+171 -128 +507 -142 +148 -142 +490 -823                       # M
+147 -152 +172 -122 +519 -351                                 # T
+439 -151 +439 -168 +464 -217                                 # H
+143 -144 +144 -136 +172 -752                                 # E
+335 -143 +441 -148 +142 -313                                 # S
+455 -155 +428 -139 +518 -224                                 # H
+131 -171 +151 -135 +129 -320                                 # E
+132 -130 +127 -135 +154 -136 +389 -6500                      # D
+458 -141 +464 -154 +428 -208                                 # H
+138 -127 +307 -155 +295 -299                                 # O
+134 -129 +399 -133 +398 -133 +121 -847                       # W
+135 -123 +112 -135 +147 -127 +402 -283                       # D
+141 -124 +303 -130 +302 -803                                 # O
+128 -116 +124 -128 +138 -133 +124 -135 +142 -129 +126 -761   # ......
+425 -134 +119 -132 +124 -121 +439 -302                       # Y
+120 -128 +278 -121 +264 -295                                 # O
+109 -129 +414 -131 +113 -129 +118 -791                       # U
+402 -126 +360 -118 +410 -172                                 # H
+127 -127 +120 -148 +123 -320                                 # E
+103 -101 +406 -127 +118 -265                                 # A
+103 -114 +110 -118 +129 -120 +124 -681                       # R
+114 -119 +357 -130 +110 -137 +337 -282                       # M
+110 -133 +118 -120 +124 -665                                 # E
+326 -97 +126 -108 +338 -251                                  # N
+133 -99 +243 -110 +248 -216                                  # O
+109 -120 +394 -127 +325 -113 +111 -221                       # W
+99 -118 +351 -110 +379 -103 +359 -111 +111 -900              # ?
