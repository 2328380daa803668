.letter { margin: 1rem 0; padding-left: 1rem; border-left: 3px solid var(--gold-bright); color: var(--foreground); white-space: pre-line; }
