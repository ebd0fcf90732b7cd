.chip > :first-child { flex: initial; min-width: 0; white-space: normal; overflow-wrap: anywhere; text-align: start }
