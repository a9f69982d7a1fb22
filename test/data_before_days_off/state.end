
1502319897 9647 24 2 6632
