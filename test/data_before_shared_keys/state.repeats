.ÛÃ;¬v¼@K©,IÚ¥úŒ3ÝzoýÅµä‡ò~kƒƒE'ô