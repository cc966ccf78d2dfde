# change

A library for vending machine firmware in C. It plans exact change from the coins on hand, and goes
easy on the tubes that are running low.
