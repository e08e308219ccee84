.comparison { display: grid; grid-template-columns: auto 1fr; align-items: center; gap: 0.5rem 0.75rem }

.choices { display: grid; grid-template-columns: repeat(auto-fit, minmax(min(20rem, 100%), 1fr)); gap: 1.5rem 2.5rem }
.choice { min-width: 0; display: grid; grid-template-rows: auto 1fr; gap: 1rem }
.choice :global(form) { display: flex; flex-direction: column }
.choice :global(footer) { margin-top: auto }
