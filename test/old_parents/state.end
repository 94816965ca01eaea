
3809367701 7564 12 2 4594
