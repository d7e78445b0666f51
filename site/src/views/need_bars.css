.need-bars { display: grid; grid-template-columns: repeat(var(--columns), minmax(2.1rem, 1fr)); gap: 2px; margin: 0; padding: 0; list-style: none }

li {
  position: relative;
  display: grid;
  place-content: center;
  height: 2.5rem;
  margin: 0;
  overflow: hidden;
  border-radius: 4px;
  background: var(--muted);
  line-height: 1.15;
  text-align: center;
  font-variant-numeric: tabular-nums;
}

.bar { position: absolute; inset: auto 0 0; background: var(--tone); opacity: 0.2; transition: height 0.2s }
.peak .bar { opacity: 0.42 }

b, small { position: relative }
b { font-size: 0.85rem; font-weight: 400 }
.peak b { font-weight: 700 }
small { color: var(--foreground); font-size: 0.62rem; opacity: 0.7 }

.short { outline: 2px dashed var(--destructive); outline-offset: -2px }
