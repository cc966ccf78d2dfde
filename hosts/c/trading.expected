Largest first:     1662 tubes emptied,    64 sales lost,   0 left short, 2.28 coins a sale
Library:             43 tubes emptied,    43 sales lost,   0 left short, 2.40 coins a sale
Library and jams:  1649 tubes emptied, 10968 sales lost, 121 left short, 2.42 coins a sale
With no dollars:
Largest first:     1245 tubes emptied,   257 sales lost,   0 left short, 2.67 coins a sale
Library:            387 tubes emptied,   398 sales lost,   0 left short, 2.72 coins a sale
