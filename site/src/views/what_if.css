.in-use { font-weight: 700; color: var(--primary-text) }
