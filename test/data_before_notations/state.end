
2070492195 7609 20 2 5246
