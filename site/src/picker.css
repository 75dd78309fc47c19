h2 { outline: none; }

.ranks { display: grid; gap: 0.35rem; }

.ranks label {
  display: flex;
  align-items: center;
  gap: 0.75rem;
  padding: 0.45rem 0.75rem;
  border: 1px solid var(--border);
  border-radius: var(--radius);
  cursor: pointer;
}

.ranks label:has(:checked) { border-color: var(--primary); background: #fbe6d4; }
.ranks small { display: block; }
