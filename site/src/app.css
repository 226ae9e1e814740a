header { display: flex; flex-wrap: wrap; align-items: center; justify-content: space-between; gap: 6px 16px }
.scenes { display: flex; flex-wrap: wrap; gap: 5px }
.scenes button { border-radius: 99px; background: var(--paper) }
.scenes button[aria-pressed="true"] { background: var(--ink); color: var(--paper) }

/* The caption keeps one height, so that the train doesn't move under a hand when it changes. */
.caption { min-height: 1lh; margin: -8px 0 -2px }
.caption b { color: var(--state) }

.hints {
  display: flex;
  flex-wrap: wrap;
  justify-content: center;
  gap: 0 48px;
  padding: 1px 8px;
  background: #23614b;
  color: white;
  font-size: 0.8rem;
}

@media (max-width: 860px) { .caption { min-height: 2lh; margin-top: 0 } }
@media (max-width: 440px) { .caption { min-height: 3lh } }
