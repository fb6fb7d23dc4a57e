<style>
  body {
    max-width: 34em; margin: 2em auto; padding: 0 1em;
    font: 1.2rem/1.6 Verdana, Arial, sans-serif; letter-spacing: 0.03em; word-spacing: 0.12em;
    background: #fdf8ec; color: #26231d; overflow-wrap: break-word;
  }
  h1 { font-size: 1.6em; line-height: 1.3; }
  p { margin: 1.2em 0; white-space: pre-line; }
  details { margin: 1.2em 0; padding: 0.5em 1em; border-left: 0.3em solid #3b6e8f; background: #e8f0f2; }
  details:not([open]) { padding-block: 0; border-color: #cfc8b6; background: none; }
  details p { margin: 0.3em 0; }
  details[open] summary { font-weight: bold; }
  summary { cursor: pointer; }
</style>
