Takes everything:    14898 sales (14715 assured),  56 coin returns,    0 turned away,  46 stranded
Asks first:          14876 sales (14750 assured),  68 coin returns,   56 turned away,   0 stranded
Asks first and jams:  9964 sales ( 9715 assured), 1019 coin returns, 3998 turned away,  32 stranded
