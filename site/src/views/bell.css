header { display: grid; justify-items: center; gap: 0.25rem; }
svg { width: 6rem; overflow: visible; }
.bell { animation: swing 1.4s ease-in-out 3; }

.learned { display: grid; padding: 0.6rem 0.9rem; border-inline-start: 4px solid #b8862d; background: #b8862d22; font-weight: 600; }
.learned small { font-weight: 400; }

.card-dialog > footer { justify-content: center; }
.retrace { display: grid; grid-template-columns: 1fr 18rem; align-items: end; gap: 0.5rem 1rem; padding-top: 0.8rem; border-top: 1px solid #d9c9a5; }

@media (width < 640px) { .card-dialog > footer { justify-content: center; }
.retrace { grid-template-columns: 1fr; } }
@keyframes swing { 25% { rotate: 22deg; } 75% { rotate: -22deg; } }
