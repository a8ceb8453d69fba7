
2041441004 12449 17 2 9240
