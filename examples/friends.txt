Ann 3 39
Dill 4 30 computer
Bo 6 20
