.row-buttons { display: inline-flex; align-items: center; gap: 0.15rem }
