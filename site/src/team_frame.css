.me { display: flex; align-items: center; gap: 0.5rem; min-width: 0; color: inherit; text-decoration: none }
.me span { overflow: hidden; text-overflow: ellipsis; white-space: nowrap }
