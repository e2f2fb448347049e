.desk { display: grid; gap: 1rem; width: min(100%, 50rem); margin-inline: auto }
