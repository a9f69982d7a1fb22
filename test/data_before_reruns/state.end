
712024 9472 20 2 5718
