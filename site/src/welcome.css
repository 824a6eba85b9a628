.welcome { display: grid; grid-template-columns: minmax(0, 6fr) minmax(0, 5fr); min-height: 100dvh }
.door { display: grid; align-content: center; gap: 1rem; padding: 2rem 1rem }

/* The rings are a record's grooves. */
.pitch {
  display: grid; align-content: center; gap: 1.25rem; padding: clamp(1.5rem, 6vw, 5rem); color: white;
  background: repeating-radial-gradient(circle at 100% 100%, #ffffff0d 0 1px, transparent 1.5px 14px), #251a4d;
}
.pitch > * { margin: 0 }
.pitch h1 { margin: 0; max-width: 12em; font-size: clamp(2.2rem, 4.6vw, 3.8rem); line-height: 1.05 }
.pitch > p { max-width: 28em; color: #d5cff0; font-size: 1.15rem }
.pitch .kicker { display: flex; align-items: center; gap: .6rem; color: var(--on-air); font-weight: 600 }
.pitch ul { display: grid; gap: .7rem; margin: .5rem 0 0; padding: 0; list-style: none; font-size: 1.05rem }
.pitch li { display: flex; align-items: center; gap: .8rem; margin: 0 }
.pitch li :global(svg) {
  flex: none; box-sizing: content-box; width: 1.2rem; height: 1.2rem; padding: .5rem; border-radius: 50%;
  background: #ffffff17; color: var(--tone-text);
}

@media (max-width: 50rem) {
  .welcome { grid-template-columns: minmax(0, 1fr); align-content: start }
  .pitch ul { display: none }
}
