# Let the Price Fall

A shopping puzzle at a falling-price fish auction, played a line at a time in a terminal.
