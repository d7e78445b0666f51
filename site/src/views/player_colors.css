.count { display: grid; grid-template-columns: 8.5rem 1fr; gap: 0.75rem; align-items: end }
.count :global(input) { width: 100% }
.count p { margin: 0; font-size: 0.875rem }

.names { display: grid; grid-template-columns: repeat(auto-fill, minmax(7rem, 1fr)); gap: 0.75rem }
.names input { width: 100% }
