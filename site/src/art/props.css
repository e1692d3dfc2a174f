@media (prefers-reduced-motion: no-preference) {
  .drifting { animation: drift 26s ease-in-out infinite alternate }
}

@keyframes drift {
  from { translate: -16px }
  to { translate: 16px }
}
