
3546503392 27240 47 2 4982
