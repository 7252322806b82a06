.job-fields > button { align-self: start; justify-self: start }
.job-row { display: grid; flex: 1; grid-template-columns: minmax(0, 1fr) auto; gap: 0.25rem; align-items: end }
