.minutes, .breaks { width: 6rem }
form .alert { flex-basis: 100%; margin: 0 }
