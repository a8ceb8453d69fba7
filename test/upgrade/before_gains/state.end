
3781834850 15913 24 2 9238
