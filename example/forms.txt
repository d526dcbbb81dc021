Dugine cina, nadugica ngai dugi.
