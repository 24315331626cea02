# Fill the Crooked Tanks

A maker of shading puzzles in which crooked tanks hold level water.
