.chooser { display: flex; align-items: center; gap: 0.5rem; min-width: 0; margin: 0 }
select { min-width: 0; max-width: 20rem; text-overflow: ellipsis }
