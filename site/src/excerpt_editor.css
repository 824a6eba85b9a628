.excerpt {
  display: flex; flex-flow: row wrap; align-items: center; justify-content: start; gap: .5rem 1rem; padding: .75rem;
  border: 1px dashed var(--border); border-radius: var(--radius); text-align: start;
}
.sending:empty { display: none }
