.ward-choices { max-width: none }

.wards {
  display: grid;
  grid-template-columns: repeat(auto-fill, minmax(min(13rem, 100%), 1fr));
  gap: 0.6rem 0.75rem;
}

.wards select { width: 100% }
.lapsed { max-width: none }
.lapsed span { color: var(--warning); font-weight: 600 }
