form { max-width: none; }
.fields { display: flex; flex-wrap: wrap; align-items: end; gap: 0.6rem; }
.fields > label { flex: 1 1 6rem; }
.fields > .batch { flex: 2 1 13rem; }
.fields > .short { flex: 0 0 3.2rem; }
.weight { display: grid; flex: 1 1 8rem; gap: 0.375rem; }
input, select { min-width: 0; }
