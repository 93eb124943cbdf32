.damage { position: sticky; top: 0; z-index: 2; margin-bottom: 0.8rem; border: 1px solid var(--clay); font-weight: 600 }
