.trail { display: inline-flex; flex-wrap: wrap; gap: .2rem; vertical-align: middle }
.step {
  display: grid; justify-items: center; gap: .1rem; width: 1.9rem; padding: .35rem 0 .2rem; border-radius: .5rem;
  background: var(--tone-wash); color: var(--tone-text);
}
.step :global(svg) { width: 1.05rem; height: 1.05rem }
.step small { color: inherit; font-size: .7rem; line-height: 1.1 }
.asked-as { max-width: 24rem; margin-top: .3rem }
