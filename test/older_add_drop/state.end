
77752677 13516 30 2 5611
