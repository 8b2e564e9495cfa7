.attendance li { align-items: center }
.attendance li > span { flex: 0 0 6.5rem }
.attendance li > div { flex: 1; justify-items: start }
.attendance .choice { flex: 0 1 9.5rem }

.choice { width: 100%; min-width: 0; text-overflow: ellipsis }
