.tonight { display: grid; grid-template-columns: minmax(0, 1fr); align-items: start; gap: 1.25rem }
header { display: flex; flex-wrap: wrap; align-items: center; gap: 0.75rem 0.5rem; margin-bottom: 1.25rem }
hgroup { flex: 100 1 15rem; gap: 0 }
hgroup p { color: #76596f; font-size: 0.875rem }
h2 { overflow-wrap: anywhere }
