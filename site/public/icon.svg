<svg xmlns="http://www.w3.org/2000/svg" viewBox="0 0 60 48">
  <mask id="cuts">
    <path fill="#fff" d="M0 0h60v42a5 5 0 0 1-10 0a5 5 0 0 1-10 0a5 5 0 0 1-10 0a5 5 0 0 1-10 0a5 5 0 0 1-10 0a5 5 0 0 1-10 0z"/>
    <path d="M5 42h51" stroke="#000" stroke-width="3" stroke-linecap="round" stroke-dasharray="0 10"/>
    <path d="M4 7v30M56 7v30" stroke="#000" stroke-width="2" stroke-linecap="round" stroke-dasharray="0 4.8"/>
    <path d="M10.5 7l2.5 4-2.5 4-2.5-4zM10.5 17l2.5 4-2.5 4-2.5-4zM10.5 27l2.5 4-2.5 4-2.5-4zM49.5 7l2.5 4-2.5 4-2.5-4zM49.5 17l2.5 4-2.5 4-2.5-4zM49.5 27l2.5 4-2.5 4-2.5-4z"/>
    <circle cx="30" cy="21" r="2.4"/>
    <path d="M30 17q-5-6 0-11q5 5 0 11M30 25q-5 6 0 11q5-5 0-11" transform="rotate(0 30 21)"/>
    <path d="M30 17q-5-6 0-11q5 5 0 11M30 25q-5 6 0 11q5-5 0-11" transform="rotate(45 30 21)"/>
    <path d="M30 17q-5-6 0-11q5 5 0 11M30 25q-5 6 0 11q5-5 0-11" transform="rotate(90 30 21)"/>
    <path d="M30 17q-5-6 0-11q5 5 0 11M30 25q-5 6 0 11q5-5 0-11" transform="rotate(135 30 21)"/>
  </mask>
  <rect fill="#e91e7c" width="60" height="48" mask="url(#cuts)"/>
</svg>
