
3075562923 13507 38 2 3861
