
2148681207 195707 61 2 4524
