
2263955510 6086 10 2 4438
