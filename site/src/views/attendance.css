.attendance li { align-items: center }
.attendance li > span { flex: 0 0 6.5rem }
.attendance li > div { flex: 1; justify-items: start }
