.detail {
  display: grid;
  grid-template-columns: minmax(0, 1fr);
  gap: 0.9rem;
  padding: clamp(0.9rem, 2vw, 1.4rem);
}

h2 { outline: none; scroll-margin-top: 3.5rem }
.chains { container-type: inline-size }
.order-title { display: flex; gap: 1rem; align-items: baseline; justify-content: space-between }
.total { font-size: 1.15rem }
.alert { max-width: none; padding-block: 0.5rem }

.top {
  display: flex;
  flex-wrap: wrap;
  gap: 0.5rem 1rem;
  align-items: center;
  justify-content: space-between;
}
