.dish-names { margin-inline-end: .5rem; font-weight: 600 }
