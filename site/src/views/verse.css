.verse { font-size: var(--verse-size); line-height: 1.75 }
.verse p { margin: 0; line-height: inherit }

/* A word space of about a quarter of an em is already there, and this makes up the rest. */
.verse p > * + * { margin-left: calc(var(--phrase-gap) - 0.25em) }

b { font-weight: 400; color: var(--image-ink); text-decoration: underline dotted 1px; text-underline-offset: 0.22em }
i { color: var(--seal) }
