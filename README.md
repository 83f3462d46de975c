# Harbor Lights at Night

Animates the lights that a boat sees as it enters an invented harbor, with a quiz on identifying them.
