.hand-over { width: min(26rem, 100vw - 2rem); overflow-wrap: anywhere }
.hand-over .end { white-space: nowrap }
