.columns { --column-width: 18rem; align-items: start }
li { flex-wrap: wrap; align-items: center }
