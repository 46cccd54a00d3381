міo5г?≈L?р•GВс/≤я)’+Ab«јСЄХƒ3ЕшьЪ