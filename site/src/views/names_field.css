.field { display: grid; gap: 0.35rem }
.field label { margin: 0; font-weight: 500 }

.chip-name { flex: 0 1 auto; white-space: normal; overflow-wrap: anywhere; text-align: start }
