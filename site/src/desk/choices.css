.choices {
  display: grid;
  grid-template-columns: repeat(auto-fit, minmax(min(11rem, 45%), 1fr));
  gap: 0.6rem 0.8rem;
  align-items: end;
}
