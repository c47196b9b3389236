least 9b065e40 0 1 0 1 1 0 1 0 1 1 1 0 1 1 1 0 1 1 0 0 0 1 0 1
tiny 3f2dbb86 0 5 1 5 4 2 4 1 4 5 5 2 5 6 6 1 4 4 2 3 0 3 1 4
narrow 5e56c388 1 10 1 11 10 4 9 4 9 11 12 5 9 14 14 0 10 11 5 6 0 6 2 9
small c6b8676a 1 11 3 12 9 3 10 1 9 12 12 4 13 14 16 2 11 13 7 8 0 11 2 9
unshared 10a9625c 6 22 9 22 22 9 20 8 18 31 26 11 23 32 32 10 21 21 15 9 0 20 11 29
grouped 2491dcb9 2 36 12 37 40 20 30 9 19 40 34 15 32 45 48 9 40 38 19 20 0 24 0 33
wide b1ac50be 11 73 34 72 68 31 76 43 43 72 72 44 65 99 100 18 68 92 39 32 5 44 23 82
crowded 3c36587b 28 180 67 202 180 83 161 54 148 187 197 88 175 256 259 34 183 182 81 124 4 119 52 175
least with controls 08000000 0 0 0 0 0 0 0 0 0 0 0 0 0 0 0 0 0 0 0 0
tiny with controls 99108c79 0 5 0 5 4 2 3 2 4 4 4 3 4 6 5 2 4 4 3 3
narrow with controls 5b42d5dc 0 10 5 11 11 6 10 4 9 11 8 5 12 14 14 2 7 12 5 5
small with controls 997223fc 2 12 4 12 7 6 7 4 7 14 13 8 13 15 15 2 11 14 9 9
unshared with controls 48a427a7 3 29 5 26 25 8 16 2 19 22 26 9 15 32 32 4 22 26 16 16
grouped with controls cd9b0cdd 7 41 18 45 28 27 33 15 6 25 45 21 8 45 47 8 42 31 5 24
wide with controls c0f5cde7 13 48 23 75 76 32 41 18 59 66 79 48 68 92 98 20 60 71 45 48
crowded with controls a5e01b86 48 204 53 197 180 72 182 31 155 189 204 99 132 250 262 20 128 174 78 96
