// Keeps the second half of a double press on a button from reaching anything else.
