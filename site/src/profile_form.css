form { max-width: 48rem }
.fields { display: grid; grid-template-columns: repeat(auto-fill, minmax(12rem, 1fr)); gap: 1rem; align-items: start }
textarea { min-height: 9rem }
