figcaption {
  display: flex;
  flex-wrap: wrap;
  align-items: center;
  justify-content: space-between;
  gap: 0.5rem 1rem;
  margin-top: 0.5rem;
  color: var(--muted-foreground);
  font-size: 0.9rem;
}

.unready { visibility: hidden; }
