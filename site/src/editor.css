h2 { font-size: 1.4rem; overflow-wrap: anywhere; }
.pair { display: grid; grid-template-columns: repeat(auto-fit, minmax(9rem, 1fr)); gap: 0.75rem; }
.delete { margin-right: auto; padding-inline: 0.5rem; color: var(--clash); }
.add { color: var(--safe); font-weight: 700; }

footer { flex-wrap: wrap; }
footer .alert { flex: 1 0 100%; max-width: none; margin: 0; }

/* A form that's taller than a phone keeps its buttons, and why it was refused, in sight. */
@media (height >= 28rem) {
  footer { position: sticky; bottom: -0.75rem; background: white; box-shadow: 0 0.5rem 0 0.5rem white; }
  .form-dialog { scroll-padding-bottom: 5rem; }
}

/* The three buttons share a line, to leave room for the fields. */
@media (width < 24rem) {
  footer button { flex: 1 1 auto; min-width: 0; padding-inline: 0.5rem; }
  .delete :global(svg) { display: none; }
}
