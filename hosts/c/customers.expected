Takes everything:    14857 sales (14672 assured),  53 coin returns,    0 turned away,  90 stranded
Asks first:          14876 sales (14750 assured),  68 coin returns,   56 turned away,   0 stranded
Asks first and jams:  9847 sales ( 9557 assured), 1005 coin returns, 4135 turned away,  25 stranded
