# Plasma cut job streamer

A simulated plasma table, and a sender that streams cut paths to it. SPEC.md has the brief.
