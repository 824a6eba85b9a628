.lineup li { display: grid; grid-template-columns: minmax(11rem, 1fr) auto auto; align-items: center; gap: .3rem .6rem }
.lineup .chips { align-items: center; justify-content: end }

@media (max-width: 34rem) {
  .lineup li { grid-template-columns: minmax(0, 1fr) auto }
  .lineup .chips { grid-area: 2 / 1; justify-content: start; padding-inline-start: 3rem }
}
