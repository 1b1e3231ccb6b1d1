.tags { display: flex; flex-wrap: wrap; gap: 0.3rem }

.tag {
  display: inline-flex;
  gap: 0.3rem;
  align-items: center;
  padding: 0.1rem 0.5rem;
  border-radius: 1rem;
  background: var(--tone-soft);
  color: var(--tone);
  font-size: 0.78rem;
  font-weight: 600;
  white-space: nowrap;
}
