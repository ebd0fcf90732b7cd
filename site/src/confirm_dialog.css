.preview li { display: grid; grid-template-columns: 6.5rem minmax(0, 1fr); row-gap: 0; min-height: 0; padding-block: .4rem }
.stack > * { margin-block: 0 }
.no-tin { overflow-wrap: anywhere }
