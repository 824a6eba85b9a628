.sleeve { display: flex; flex: 1 1 18rem; align-items: center; gap: 1.1rem; overflow-wrap: anywhere; --record-size: 4.5rem }
.sleeve p { font-size: 1.1rem }
label { margin-inline-end: .75rem }
.latest { font-size: 1.05rem }
