# mend
A library for C programs that mends clicks, dropouts and clipped peaks in recorded speech.
