.record-form { width: min(36rem, 100vw - 2rem) }

.field { display: grid; gap: 0.35rem }
.field label, .caption { margin: 0; font-weight: 500 }

.days { display: flex; flex-wrap: wrap; align-items: center; gap: 0.5rem }
.day { display: inline-flex; align-items: center; gap: 0.15rem }
