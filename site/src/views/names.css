.name {
  padding: 0.08em 0.4em; border-radius: 0.3em; font-weight: 600; overflow-wrap: anywhere;
  color: var(--factor, var(--foreground));
  background: color-mix(in srgb, var(--factor, var(--foreground)) 11%, transparent);
  display: inline-block; line-height: 1.35;
}
.word { white-space: nowrap }
