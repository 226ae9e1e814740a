/* The caption keeps one height, so that the train doesn't move under a hand when it changes. */
.caption { min-height: 1lh; margin: -8px 0 -2px }
.caption b { color: var(--state) }

@media (max-width: 860px) { .caption { min-height: 2lh; margin-top: 0 } }
@media (max-width: 440px) { .caption { min-height: 3lh } }
