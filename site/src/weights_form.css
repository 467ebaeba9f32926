form { max-width: 46rem }
li { flex-wrap: wrap; gap: .4rem .75rem }
.line { flex: 1 1 16rem }
.figure { flex: none; width: 7.5rem }
.figure input { width: 100%; min-width: 0; text-align: end }
output { align-self: center; margin-inline-end: auto; font-weight: 600 }
