
319960230 6464 10 2 4713
