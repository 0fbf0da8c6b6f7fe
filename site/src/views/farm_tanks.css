.visit-dockets { display: grid; gap: 0.25rem; max-width: 30rem; margin: 0; padding: 0; list-style: none }

.visit-dockets li {
  display: flex;
  align-items: center;
  justify-content: space-between;
  gap: 0.75rem;
  margin: 0;
}

select { width: auto }
