.jingle { padding: 0.4rem 0.75rem 0.75rem; border-bottom: 4px solid var(--ink); }
.jingle header { flex-wrap: nowrap; gap: 0; margin-bottom: 0.25rem; }
.jingle h3 { flex: 1; overflow: hidden; color: var(--ink); font-size: 1rem; text-overflow: ellipsis; white-space: nowrap; }
.jingle input { flex: none; margin-right: 0.5rem; }
.jingle.resting { --ink: #8b89a6; }
.dimmed { opacity: 0.18; }
