# Temple Blessing Register
A TCP dialogue for the counter of a Taoist temple, where volunteers register households for the year's lamps.
