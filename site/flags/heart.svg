<svg xmlns="http://www.w3.org/2000/svg" viewBox="0 0 60 48">
  <mask id="cuts">
    <path fill="#fff" d="M0 0h60v42a5 5 0 0 1-10 0a5 5 0 0 1-10 0a5 5 0 0 1-10 0a5 5 0 0 1-10 0a5 5 0 0 1-10 0a5 5 0 0 1-10 0z"/>
    <path d="M5 42h51" stroke="#000" stroke-width="3" stroke-linecap="round" stroke-dasharray="0 10"/>
    <path d="M4 7v30M56 7v30" stroke="#000" stroke-width="2" stroke-linecap="round" stroke-dasharray="0 4.8"/>
    <path d="M10.5 7l2.5 4-2.5 4-2.5-4zM10.5 17l2.5 4-2.5 4-2.5-4zM10.5 27l2.5 4-2.5 4-2.5-4zM49.5 7l2.5 4-2.5 4-2.5-4zM49.5 17l2.5 4-2.5 4-2.5-4zM49.5 27l2.5 4-2.5 4-2.5-4z"/>
    <path d="M29.2 35C10 22 17 3 29.2 13zM30.8 35C50 22 43 3 30.8 13z"/>
    <path fill="#fff" d="M30 28C20 21 25 14 30 19C35 14 40 21 30 28z"/>
  </mask>
  <rect width="60" height="48" mask="url(#cuts)"/>
</svg>
