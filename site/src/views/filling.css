.filling { column-gap: 1.5rem }
p { flex: 1 1 20rem; margin: 0 }
