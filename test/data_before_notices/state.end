
1487664675 16206 7 3 14290
