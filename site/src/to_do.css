.to-do { padding: 1rem 1.25rem 0.5rem; background: color-mix(in oklab, var(--gold) 16%, var(--card)); border-radius: 1rem }
h2 { margin: 0 0 0.25rem; font-size: 1rem }
ul { display: grid; grid-template-columns: repeat(auto-fill, minmax(min(20rem, 100%), 1fr)); gap: 0 2rem; margin: 0; padding: 0; list-style: none }
li { margin: 0 }
a { display: flex; gap: 1rem; align-items: center; justify-content: space-between; padding-block: 0.5rem; font-weight: 500; color: inherit; text-decoration: none }
a:hover { color: var(--primary-text) }
@media print { .to-do { display: none } }
