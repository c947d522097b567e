<style>
  * { box-sizing: border-box; margin: 0; }
  body {
    background: #f4f5f8;
    color: #1b2233;
    font: 1rem/1.5 system-ui, sans-serif;
    overflow-wrap: anywhere;
  }
  main { max-width: 42rem; margin: 0 auto; padding: 2.5rem 1rem 4rem; }
  main > * + *, form > * + * { margin-top: 1rem; }
  h1 { font-size: 1.75rem; line-height: 1.25; }
  h2 { font-size: 1.2rem; line-height: 1.3; }
  ul { padding-left: 1.25rem; color: #48526a; }
  li + li { margin-top: .25rem; }
  .theirs { white-space: pre-wrap; overflow-x: clip; }
  p:empty { display: none; }

  .card { padding: 1.25rem; border: 1px solid #d7dbe5; border-radius: .75rem; background: #fff; }
  .card > * + * { margin-top: .5rem; }
  .good { border-color: #1c7a47; background: #ecf8f1; }
  .bad { border-color: #b3261e; background: #fdf1ef; }
  .note { border-color: #2749c9; background: #eef1fd; }
  .card > .question { margin-top: 1rem; color: #48526a; font-size: .9rem; }
  .amount { display: flex; flex-wrap: wrap; align-items: center; gap: .25rem .75rem; }
  .problem { color: #b3261e; font-weight: 600; }

  input, button { border-radius: .5rem; font: inherit; }
  input { width: 9rem; padding: .625rem .75rem; border: 1px solid #737d94; }
  input[aria-invalid=true] { border-color: #b3261e; box-shadow: 0 0 0 1px #b3261e; }
  button {
    padding: .75rem 1.5rem;
    border: 1px solid transparent;
    background: #2749c9;
    color: #fff;
    font-weight: 600;
    cursor: pointer;
  }
  button:hover { background: #1d3899; }
  :focus-visible { outline: 3px solid #2749c9; outline-offset: 2px; }
</style>
