.top-bar {
  display: flex;
  gap: 0.75rem;
  align-items: center;
  padding: 0.6rem max(1rem, (100% - 80rem) / 2);
  background: var(--mat);
  color: #f3ead8;
}

.top-bar h1 { margin: 0; color: inherit; font-size: 1.35rem }
.top-bar p { margin-inline-start: 0.5rem; color: #b9d0c9 }

.tools { display: flex; gap: 0.25rem; margin-inline-start: auto; background: none }
