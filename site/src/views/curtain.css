.curtain {
  position: fixed;
  z-index: 3;
  inset: 0;
  background: #190a20;
  opacity: 0;
  animation: fade 0.5s;
}

@keyframes fade {
  from { opacity: 1 }
}
