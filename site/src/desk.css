.desk { grid-area: desk; display: flex; flex-direction: column; gap: 10px; }

/* The height suits the longest advice, so that the controls don't move under the pointer. */
.prompter {
  display: flex;
  align-items: center;
  gap: 12px;
  min-height: 6.6rem;
  padding: 8px 16px;
  border: 1px solid var(--line);
  border-radius: 14px;
  color: var(--paper);
}

.prompter p { flex: 1; margin: 0; font-size: 0.95rem; line-height: 1.4; }
.prompter strong { display: block; color: var(--brass); font: italic 700 1.7rem var(--font-heading); }
.solved { border-color: var(--brass); background: #f0c46a14; }
.solved a { border: 0; border-radius: 99px; background: var(--paper); color: var(--night); }

@media (max-width: 860px) {
  .desk { gap: 8px; }
  .prompter { gap: 8px; min-height: 5.7rem; padding: 6px 12px; }
  .prompter p { font-size: 0.85rem; }
}
