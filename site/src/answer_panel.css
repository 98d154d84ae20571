.answer { --gap: 0.6rem; align-content: start; justify-items: start; align-items: start; min-width: 0; outline: 0 }
.answer h3 { font-size: 1.3rem }
.answer p { margin: 0; overflow-wrap: anywhere }
.answer hgroup p { display: flex; flex-wrap: wrap; gap: 0 0.75rem }
.answer .row { --gap: 0.5rem; margin-top: 0.25rem }

.request {
  margin: 0.25rem 0 0;
  padding: 0.15rem 0.75rem;
  border-inline-start: 3px solid var(--destructive);
  color: var(--foreground);
  white-space: pre-wrap;
  overflow-wrap: anywhere;
}
