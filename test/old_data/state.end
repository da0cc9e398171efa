
905213299 17242 18 3 8566
