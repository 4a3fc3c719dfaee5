.fitting {
  display: grid;
  grid-template-columns: minmax(0, 1fr);
  grid-auto-rows: max-content;
  gap: 0.9rem;
  padding: 1rem 1.25rem;
  overflow-y: auto;
}

.results { max-height: 17rem }
h2 { margin: 0.3rem 0 0; overflow-wrap: anywhere }
