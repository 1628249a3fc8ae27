
3263155985 12035 29 2 5354
