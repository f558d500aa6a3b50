section { scroll-margin-top: 56px; margin-top: 18px; border: 2px solid var(--ink) }

header {
  display: flex;
  flex-wrap: wrap;
  align-items: center;
  justify-content: space-between;
  border-bottom: var(--rule);
  background: var(--shade);
  break-after: avoid;
}

h2 { display: flex; gap: 12px; font: 700 17px/32px var(--font-heading) }
h2 .caption { padding: 0 12px; line-height: 32px; white-space: nowrap; background: var(--ink); color: var(--paper) }
p { padding: 4px 12px }
