input { flex: 1; width: 0; }
