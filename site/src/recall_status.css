.recalls-due { max-width: none; margin: 0; color: var(--thread); font-weight: 600 }
