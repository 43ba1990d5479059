.seat { display: flex; flex: 1; align-items: center; gap: 0.25rem; min-width: 0 }
.about { display: flex; flex: 1; flex-wrap: wrap; align-items: baseline; gap: 0.15rem 0.75rem; min-width: 0; overflow-wrap: anywhere }
