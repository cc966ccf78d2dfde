Full tubes, 145 cents: 1x100 1x25 2x10
No nickels, 30 cents: 3x10
No nickels, 15 cents: no sale, exact change only
Dimes running low, 35 cents: 1x25 2x5
Quarters at their reserve, 50 cents: 5x10
Every tube taken out, 500 cents: no sale, exact change only
The second quarter jams, 75 cents: 1x25 5x10
So do the dimes and nickels, 75 cents: 1x25 still owes 50
