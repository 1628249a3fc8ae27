
2646562038 23427 48 2 5354
