.cells { display: grid; grid-template-columns: repeat(auto-fill, minmax(10rem, 1fr)); gap: 0.75rem }
.cells label { margin: 0 }
.leave { margin-right: auto }
