path { fill: #9be08b; opacity: 0 }

@media (prefers-reduced-motion: no-preference) {
  path { animation: scatter 0.6s ease-out }
}

@keyframes scatter {
  from { opacity: 1; transform: translate(16px) }
  to { transform: translate(80px, 20px) rotate(160deg) scale(0.6) }
}
