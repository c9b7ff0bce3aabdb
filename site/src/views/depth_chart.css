figure { display: flex; gap: 0.4rem; height: 3.25rem; margin: 0 }
svg { flex: 1; min-width: 0; height: 100%; border-block: 1px solid var(--border) }
.drive { fill: #364052 }
.inside { fill: #4cc9f0 }

figcaption {
  display: flex;
  flex-direction: column;
  justify-content: space-between;
  margin: -0.35rem 0;
  color: var(--muted-foreground);
  font-size: 0.7rem;
  line-height: 1;
}
