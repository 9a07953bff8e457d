.marks { display: grid; flex: none; justify-items: end; gap: .25rem }
