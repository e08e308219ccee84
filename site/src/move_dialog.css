.comparison { display: grid; grid-template-columns: auto 1fr; align-items: center; gap: 0.5rem 0.75rem }
