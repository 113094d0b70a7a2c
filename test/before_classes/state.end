
2947281036 6697 10 2 4196
