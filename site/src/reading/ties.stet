// Tells an owner who's given only by a tie to an earlier one, as "his son" is.
