// Keeps the second half of a double click from landing on something else.
