.choices { display: grid; grid-template-columns: repeat(auto-fit, minmax(6.1rem, 1fr)); gap: 0.5rem }

.choice {
  display: grid;
  gap: 0.1rem;
  justify-content: center;
  justify-items: center;
  padding: 0.6rem 0.25rem;
  border: 1px solid var(--border);
  border-radius: 10px;
}

.choice:hover { background: var(--muted) }
.choice[aria-pressed="true"] { border-color: var(--primary); background: var(--selected); box-shadow: 0 0 0 1px var(--primary) }

svg { width: 3.6rem; height: auto; margin-bottom: 0.3rem }
.lid { fill: var(--chipboard) }
.side { fill: color-mix(in oklab, var(--chipboard), black 22%) }

small { color: var(--muted-foreground); font-size: 0.72rem }
.verdict { color: var(--destructive); font-size: 0.75rem; font-weight: 600 }
.fits { color: var(--success) }
.shallow { color: var(--warning) }
