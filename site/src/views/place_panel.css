.place { padding-top: 0.4rem }
.place :global([role="tablist"]) { gap: 0; justify-content: space-between }
.place :global([role="tab"]) { flex-direction: column; justify-content: center; gap: 0; height: auto; padding: 0.2rem }
.study { font-size: 0.75rem; line-height: 1.2; color: inherit }
.briefing { display: grid; grid-template-rows: auto 1fr auto; gap: 0.5rem; min-height: 11.4rem; padding: 0; margin: 0 }

.number { display: grid; place-items: center; width: 1.5rem; height: 1.5rem; border-radius: 50% }
.number.solved { background: var(--lamp); color: var(--night) }

.goal, .choices { display: flex; align-items: center; justify-content: space-between; gap: 0.5rem; min-height: 3.5rem; padding: 0.4rem 0.7rem; border-radius: 0.4rem; background: var(--night) }
.goal p { color: var(--foam) }
strong { color: var(--lamp); white-space: nowrap }
.goal :global(svg) { display: inline; vertical-align: -0.15em; margin-inline-end: 0.3em }
.goal.met { box-shadow: 0 0 0 1px var(--lamp), 0 0 1.2rem #ffc56b55 }
.goal button { flex: none }
