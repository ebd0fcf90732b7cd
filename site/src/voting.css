.cooks-bar { padding: .7rem 1rem }
.cooks-bar p { flex: 1 1 calc(100% - 3rem) }
