€ñõ½n>+Q'›Óp/«°Ùƒžç™1-½ì¢1m{(