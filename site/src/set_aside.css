.earlier { display: flex; flex-wrap: wrap; gap: 0.25rem; }
.earlier button { flex: auto; font-weight: 400; }
