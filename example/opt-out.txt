# One address on each line.
Flo@fine.example
