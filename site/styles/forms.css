.editor { width: 33rem }
.editor footer { flex-wrap: wrap }
.editor .delete { margin-inline-end: auto; color: var(--over) }

.pair { display: grid; grid-template-columns: repeat(2, minmax(0, 1fr)); align-items: start; gap: 0.75rem }
