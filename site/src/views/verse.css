.verse { font-size: 1.3rem; line-height: 1.75 }
.verse p { margin: 0; line-height: inherit }
b { font-weight: 400; color: var(--image-ink); text-decoration: underline dotted 1px; text-underline-offset: 0.22em }
i { color: var(--seal) }
