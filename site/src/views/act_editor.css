/* The form is a row that wraps, so its buttons get a line to themselves. */
footer { flex-basis: 100% }
