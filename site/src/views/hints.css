.hints { display: grid; justify-items: start; gap: 0.5rem; outline: none }
.hint { padding-left: 0.7rem; border-left: 2px solid var(--gold) }
