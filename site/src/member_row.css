.about { flex: 1 1 6rem; min-width: 0; overflow-wrap: anywhere }
