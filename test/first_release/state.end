
3640798356 14192 23 2 5121
