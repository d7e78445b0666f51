.contact { display: grid; grid-template-columns: repeat(auto-fit, minmax(min(15rem, 100%), 1fr)); gap: 0.75rem }
textarea { min-height: 6rem }

.runs { display: flex; flex-wrap: wrap; gap: 0.4rem }
.runs label { margin: 0; padding: 0.4rem 0.75rem; border: 1px solid var(--border); border-radius: 2rem; cursor: pointer }
.runs label:has(:checked) { border-color: var(--primary); background: var(--selected) }

footer { display: flex; flex-wrap: wrap; gap: 0.75rem 1.5rem; align-items: center; padding-top: 1rem; border-top: 1px solid var(--border) }
footer p { flex: 1 1 16rem; margin: 0 }
footer button { height: 2.6rem; padding-inline: 1.1rem }
.blocked { color: var(--destructive); font-weight: 600 }
