least 9b065e40 0 1 0 1 1 0 1 0 1 1 1 0 1 1 1 0 1 1 0 0 0 1 0 1
tiny 3f2dbb86 0 5 1 5 4 2 4 1 4 5 5 2 5 6 6 1 4 4 2 3 0 3 1 4
narrow 5e56c388 1 10 1 11 10 4 9 4 9 11 12 5 9 14 14 0 10 11 5 6 0 6 2 9
small c6b8676a 1 11 3 12 9 3 10 1 9 12 12 4 13 14 16 2 11 13 7 8 0 11 2 9
unshared 10a9625c 6 22 9 22 22 9 20 8 18 31 26 11 23 32 32 10 21 21 15 9 0 20 11 29
grouped 2491dcb9 2 36 12 37 40 20 30 9 19 40 34 15 32 45 48 9 40 38 19 20 0 24 0 33
wide b1ac50be 11 73 34 72 68 31 76 43 43 72 72 44 65 99 100 18 68 92 39 32 5 44 23 82
crowded 3c36587b 28 180 67 202 180 83 161 54 148 187 197 88 175 256 259 34 183 182 81 124 4 119 52 175
