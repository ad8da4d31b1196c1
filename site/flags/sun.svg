<svg xmlns="http://www.w3.org/2000/svg" viewBox="0 0 60 48">
  <mask id="cuts">
    <path fill="#fff" d="M0 0h60v42a5 5 0 0 1-10 0a5 5 0 0 1-10 0a5 5 0 0 1-10 0a5 5 0 0 1-10 0a5 5 0 0 1-10 0a5 5 0 0 1-10 0z"/>
    <path d="M5 42h51" stroke="#000" stroke-width="3" stroke-linecap="round" stroke-dasharray="0 10"/>
    <path d="M4 7v30M56 7v30" stroke="#000" stroke-width="2" stroke-linecap="round" stroke-dasharray="0 4.8"/>
    <path d="M10.5 7l2.5 4-2.5 4-2.5-4zM10.5 17l2.5 4-2.5 4-2.5-4zM10.5 27l2.5 4-2.5 4-2.5-4zM49.5 7l2.5 4-2.5 4-2.5-4zM49.5 17l2.5 4-2.5 4-2.5-4zM49.5 27l2.5 4-2.5 4-2.5-4z"/>
    <circle cx="30" cy="21" r="4.5" fill="none" stroke="#000" stroke-width="3" stroke-dasharray="5.8 1.27"/>
    <path d="M28.3 13.5L30 6l1.7 7.5zM28.3 28.5L30 36l1.7-7.5z" transform="rotate(0 30 21)"/>
    <path d="M28.3 13.5L30 6l1.7 7.5zM28.3 28.5L30 36l1.7-7.5z" transform="rotate(30 30 21)"/>
    <path d="M28.3 13.5L30 6l1.7 7.5zM28.3 28.5L30 36l1.7-7.5z" transform="rotate(60 30 21)"/>
    <path d="M28.3 13.5L30 6l1.7 7.5zM28.3 28.5L30 36l1.7-7.5z" transform="rotate(90 30 21)"/>
    <path d="M28.3 13.5L30 6l1.7 7.5zM28.3 28.5L30 36l1.7-7.5z" transform="rotate(120 30 21)"/>
    <path d="M28.3 13.5L30 6l1.7 7.5zM28.3 28.5L30 36l1.7-7.5z" transform="rotate(150 30 21)"/>
  </mask>
  <rect width="60" height="48" mask="url(#cuts)"/>
</svg>
