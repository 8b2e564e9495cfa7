.attendance li { flex-wrap: wrap; align-items: center }
.attendance li > span { flex: 0 0 5.5rem }
.attendance li > div { flex: 1 1 12rem; justify-items: start }
.attendance small { white-space: normal }
.attendance .choice { flex: 0 1 9.5rem; margin-inline-start: auto }

.choice { width: 100%; min-width: 0; text-overflow: ellipsis }
