.steps { margin-block: 1.5rem }
.steps p { margin-block: 0.4rem 0 }
.playground { display: grid; grid-template-columns: repeat(auto-fit, minmax(min(20rem, 100%), 1fr)); gap: 1.5rem 3rem; align-items: center }
input { width: 100% }
