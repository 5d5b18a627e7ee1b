/* The footer has a line of its own. */
details { border-bottom: 0 }
