# Notes

## Open questions
- **Does a paste's start marker count if it arrives slowly?** Here it does, however slowly, since
  otherwise a stalled link would turn a paste into commands. The cost is that someone who types
  Escape `[200~` by hand starts a paste.
- **What if a paste's end marker never comes?** Here a paste never times out, for the same reason.
  The editor can see that one is open, and can end it with `finish`.

## Rules that must always hold
1. Nothing between paste markers is ever reported as a command key.
2. What I paste arrives once, byte for byte.
3. A lone Escape is delivered exactly once, when its wait expires, and never before.
4. An unknown sequence comes out as one event and leaves the next key intact.
5. If the editor waits as long as it's told to, no key is left stuck, and it never spins.
6. How the bytes are split among reads doesn't change the events, as long as no wait expires.
7. No input from the terminal crashes or hangs the editor.
