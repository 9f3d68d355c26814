.finish { display: flex; flex-wrap: wrap; gap: 0.5rem 1rem; align-items: center }
.finish label { flex: 1 1 12rem; display: flex; align-items: center; gap: 0.5rem }
.finish input { flex: 1; min-width: 0 }
