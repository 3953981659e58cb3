button { font-size: inherit; }

@media print {
  button { display: none; }
}
