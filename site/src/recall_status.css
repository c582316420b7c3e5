.recalls-due { max-width: none; color: var(--thread); font-weight: 600 }
