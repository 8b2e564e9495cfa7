.doubt:focus-visible { outline: 2px solid var(--ring); outline-offset: 2px }
