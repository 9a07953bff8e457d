.rewording { display: grid; justify-items: start; gap: .5rem }
