Full tubes, 145 cents: 1x100 1x25 2x10
No nickels, 30 cents: 3x10
No nickels, 15 cents: no sale, exact change only
Dimes running low, 35 cents: 1x25 2x5
Quarters at their reserve, 50 cents: 5x10
Every tube taken out, 500 cents: no sale, exact change only
The second quarter jams, 75 cents: 1x25 5x10
So do the dimes and nickels, 75 cents: 1x25 still owes 50
Full tubes: takes 500, refuses 500, sells for 135, change 3x100 2x25 1x10 1x5
Low tubes: refuses 500, no sale
Low tubes: takes 100, takes 100, sells for 135, change 2x25 1x10 1x5
Only quarters (exact change only): takes 100, takes 100, coin return 8x25
Empty tubes (exact change only): takes 25, takes 25, takes 25, coin return 3x25
Every tube taken out (exact change only): refuses 25, no sale
No handful limit, $1 in notes: coin return 10x10
A limit of 9, $1 in notes: coin return 4x25
No handful limit, $2 in notes: change 1x25 5x10
A limit of 5, $2 in notes: change 3x25
A limit of 5, and the quarter jams, 35 cents: 7x5
A limit of 4, and the quarter jams, 35 cents: 2x10 3x5
