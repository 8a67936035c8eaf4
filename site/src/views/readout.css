/* Its height is fixed, so that the page doesn't jump as the pointer moves. */
.readout {
  height: 2.7em;
  align-content: center;
  margin: -0.5rem 0 -0.4rem;
  overflow: hidden;
  color: var(--muted-foreground);
  font-size: 0.88rem;
  line-height: 1.35;
}

.readout:has(strong) { color: var(--foreground) }
strong { color: var(--text) }

@media (max-width: 76rem) {
  .readout { height: 4.05em }
}

@media (max-width: 36rem) {
  .readout { height: 5.4em }
}
