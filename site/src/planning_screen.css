.planning { display: grid; grid-template-columns: minmax(0, 1fr) 21rem; align-items: start; gap: 2.5rem; margin-top: 2rem }

.studio {
  display: grid; grid-template-columns: minmax(0, 1fr) 14rem; align-items: start; gap: 1.5rem 3rem;
  padding: 1.75rem 2rem; border-radius: calc(var(--radius) * 1.8); background: #251a4d; color: white;
}
.studio h2 { font-size: 2.4rem }
.studio hgroup p, .studio details p { color: #d5cff0 }
.studio progress { width: 100% }
.studio form { gap: .6rem }
.studio form button { width: 100%; background: #ffffff1f }
.studio form button:hover { background: #ffffff33 }
.studio :global(input) { background: #00000038 }
.studio details { border: 0; overflow-wrap: anywhere }
.studio .on-air { color: var(--on-air); font-size: .8rem; font-weight: 700; letter-spacing: .1em; text-transform: uppercase }
.on-air::before { content: "●"; margin-inline-end: .5em }

@media (max-width: 55rem) {
  .planning, .studio { grid-template-columns: minmax(0, 1fr) }
  .studio { padding: 1.25rem }
}
