.note {
  display: block;
  font-size: 0.875em;
  font-weight: 400;
  white-space: pre-wrap;
  overflow-wrap: anywhere;
}
