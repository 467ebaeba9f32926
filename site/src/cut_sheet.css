blockquote {
  margin: 0; padding: .75rem 1rem; border-inline-start: 4px solid var(--meat-lit); color: inherit;
  border-radius: 0 var(--radius) var(--radius) 0; background: color-mix(in srgb, var(--meat-lit) 12%, transparent);
}
blockquote p { margin: 0; white-space: pre-wrap; overflow-wrap: anywhere }
