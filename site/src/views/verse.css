.verse { font-size: var(--verse-size); line-height: 1.75 }
.verse p { margin: 0; line-height: inherit }

/* A little extra space marks the pause between two phrases. */
.verse p > * + * { margin-left: 0.25em }

b { font-weight: 400; color: var(--image-ink); text-decoration: underline dotted 1px; text-underline-offset: 0.22em }
i { color: var(--seal) }
