
3014447505 79101 170 2 5085
