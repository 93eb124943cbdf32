/* It floats at the foot of the window, so that nothing moves as it comes and goes. */
.unsaved { position: fixed; inset: auto 0.6rem 0.6rem; z-index: 3; display: flex; align-items: center; gap: 0.8rem; width: fit-content; margin-inline: auto; padding: 0.3rem 0.3rem 0.3rem 0.8rem; border-radius: 0.6rem; background: var(--foreground); color: var(--background); font-size: 0.875rem; line-height: 1.3 }
button { flex: none; background: var(--card); color: var(--foreground) }
