.notice { display: flex; align-items: center; justify-content: space-between; gap: 0.75rem; padding-block: 0.5rem }
.notice button { flex: none }
.cautions { display: grid; gap: 0.2rem; margin: 0; list-style: none }
.cautions li { margin: 0 }
