@media (prefers-reduced-motion: no-preference) {
  .sight { animation: grow 0.6s cubic-bezier(0.3, 1.4, 0.5, 1) }
}

@keyframes grow { from { transform: translateY(24px) scale(0.6, 0.2); opacity: 0 } }
