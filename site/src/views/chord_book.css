ul { display: grid; grid-template-columns: repeat(4, 1fr); gap: 0.3rem; margin: 0; padding: 0; list-style: none }
li { display: grid; justify-items: center; margin: 0; padding: 0.3rem 0; border: 1px dashed var(--line); border-radius: 0.4rem; color: var(--mist); line-height: 1.15 }
strong { font: 600 1rem / 1.1 var(--font-heading) }
small { font-size: 0.68rem; letter-spacing: 0.12em; color: inherit }
.found { border: 1px solid var(--lamp); background: #ffc56b22; color: var(--lamp); transition: 0.6s }
