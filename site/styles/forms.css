.editor { width: 33rem }
.editor form { grid-template-columns: minmax(0, 1fr); gap: 0.85rem }
.editor footer { flex-wrap: wrap }
.editor .delete { margin-inline-end: auto; color: var(--over) }

.pair { display: grid; grid-template-columns: repeat(2, minmax(0, 1fr)); align-items: start; gap: 0.75rem }
.field { display: grid; gap: 0.35rem }
.read-back { padding: 0.5rem 0.75rem; border-inline-start: 3px solid var(--primary-text); background: var(--paper); font-family: var(--font-heading); font-size: 1.05rem }
