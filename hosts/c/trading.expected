Largest first:     1662 tubes emptied,    64 sales lost,   0 left short, 2.28 coins a sale,  496 over 12
Library:             43 tubes emptied,    43 sales lost,   0 left short, 2.40 coins a sale, 1031 over 12
Library and jams:  1675 tubes emptied, 11014 sales lost, 120 left short, 2.42 coins a sale,  911 over 12
Library and limit:   54 tubes emptied,    45 sales lost,   0 left short, 2.36 coins a sale,  727 over 12
With no dollars:
Largest first:     1245 tubes emptied,   257 sales lost,   0 left short, 2.67 coins a sale, 3446 over 12
Library:            387 tubes emptied,   398 sales lost,   0 left short, 2.72 coins a sale, 3439 over 12
Library and limit:  377 tubes emptied,   373 sales lost,   0 left short, 2.72 coins a sale, 3436 over 12
