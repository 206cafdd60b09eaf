.night-table > header { align-items: center; gap: 0.5rem 1rem }
.hint { margin-right: auto }
.projection { display: grid; grid-template-columns: minmax(6rem, 18vw) 2.6rem 2rem; align-items: center; justify-content: end; gap: 0.4rem }
