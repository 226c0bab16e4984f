// Where a stretch that's creeping meets the rest of its line.
