.countdown, label {
  display: flex;
  align-items: center;
  gap: 0.5rem;
  font-size: 0.85rem;
  font-weight: 400;
  white-space: nowrap;
}

input {
  width: auto;
  height: 1.7rem;
  min-height: 0;
  padding: 0 0.4rem;
  background: transparent;
  font-size: 0.85rem;
}

b { font-weight: 700 }
.urgent { padding: 0.1rem 0.5rem; border-radius: 1rem; background: #f3c56b; color: #3a1c16 }
