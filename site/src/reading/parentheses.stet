// Tells a parenthesis that's about the entry's own owner from one that brings in another.
