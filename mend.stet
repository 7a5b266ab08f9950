// Mends clicks, dropouts and clipped peaks in recorded speech.
