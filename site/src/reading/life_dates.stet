// Takes life dates out of a clause, so that nothing that's read from it can depend on them.
