
241305568 13530 17 3 10519
