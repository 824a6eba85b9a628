.shifts { display: grid; grid-template-columns: repeat(auto-fill, minmax(15rem, 1fr)); gap: .9rem }
.shifts .card { --gap: .6rem; align-content: start; padding: 1rem }
.asked-as { min-width: 7rem }
