
28113449 10378 23 2 4772
