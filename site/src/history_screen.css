.tallies { display: grid; grid-template-columns: repeat(auto-fill, minmax(16rem, 1fr)); gap: .75rem; padding: 0 }
.tallies li { display: flex; gap: .8rem; align-items: center; margin: 0; padding: .8rem 1rem }
.tallies div { display: grid; flex: 1; line-height: 1.3; overflow-wrap: anywhere }
.tallies progress { width: 100%; margin: .4rem 0 0 }
