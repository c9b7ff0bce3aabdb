.ring { position: absolute; width: 13px; height: 13px; border: 1.5px solid white; border-radius: 50%; translate: -50% 50% }

.readout {
  position: absolute;
  bottom: 14px;
  left: 14px;
  padding: 0.4rem 0.6rem;
  border: 1px solid var(--border);
  border-radius: var(--radius);
  background: var(--popover);
  font-size: 0.75rem;
  width: max-content;
}

.leftward { right: 14px; left: auto }
.downward { top: 14px; bottom: auto }
strong { display: flex; align-items: center; gap: 0.4rem }
p { margin: 0 }
p:not(.warning) { color: var(--muted-foreground) }
