.issue-card { position: relative; overflow-wrap: anywhere }
.issue-card:hover { border-color: var(--primary) }
.issue-card h2 { font: 700 1.375rem var(--font-heading) }
.issue-card p { max-width: none }
.issue-card h2 a { color: inherit; text-decoration: none }

/* The whole card is the link. */
.issue-card h2 a::after { content: ""; position: absolute; inset: 0; z-index: 1 }
