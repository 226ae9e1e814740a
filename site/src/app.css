header { display: flex; flex-wrap: wrap; align-items: center; justify-content: space-between; gap: 6px 16px }
.scenes { display: flex; flex-wrap: wrap; gap: 5px }
.scenes button { border-radius: 99px; background: var(--paper) }
.scenes button[aria-pressed="true"] { background: var(--ink); color: var(--paper) }

.hints {
  display: flex;
  flex-wrap: wrap;
  justify-content: center;
  gap: 0 48px;
  padding: 1px 8px;
  background: #23614b;
  color: white;
  font-size: 0.8rem;
}
