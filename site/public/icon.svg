<svg xmlns="http://www.w3.org/2000/svg" viewBox="-20 -20 40 40"><circle r="20" fill="#8c1f14"/><path d="M1 -13c0 7 8 9 8 16a9 9 0 0 1 -18 0q0 -4 3 -7q1 3 3 4q-2 -8 4 -13z" fill="#ffd666"/></svg>
