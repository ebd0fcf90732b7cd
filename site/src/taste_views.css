.field { display: grid; gap: .3rem }
h2 { overflow-wrap: anywhere }
