steps 0 to 3: 3 tiles of 1398095 x 1, 33,554,424 bytes of memory, 5,592,672 of scratch
4000000 x 1 cells at step 3
