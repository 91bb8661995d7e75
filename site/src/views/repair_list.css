summary { min-height: 0; padding-block: 0; font-weight: 600 }
ul { max-height: 18rem; margin: .5rem 0 0; padding: 0; overflow-y: auto }
li { display: flex; align-items: center; justify-content: space-between; margin: 0 }
