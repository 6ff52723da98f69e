
2169114309 5689 19 2 4256
