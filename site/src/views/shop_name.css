.shop-name::before {
  content: "";
  display: inline-block;
  width: 0.6em;
  height: 0.6em;
  margin-inline-end: 0.45em;
  border-radius: 50%;
  background: var(--shop);
}
