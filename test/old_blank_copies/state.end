
3224246661 6853 14 2 4402
