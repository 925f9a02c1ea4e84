.control {
  display: grid;
  grid-template-columns: 3.2rem minmax(0, 1fr);
  align-items: center;
}

.lid { flex: none; min-height: 2.75rem }
