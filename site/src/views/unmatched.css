.hint { display: block; color: var(--primary-text) }
