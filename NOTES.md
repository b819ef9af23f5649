# Notes

## Open questions
- SPEC.md doesn't say what "prints" means for templates. They're saved as a PDF, since that keeps
  its size on paper. The path is drawn both there and in the terminal.
- SPEC.md doesn't mention wind, so the air is still. Most throwers use a light breeze.

## Rules that must always hold
1. A shape flies exactly the same in a batch as it does alone, whatever else is in the batch.
2. The best score never gets worse from one generation to the next.
3. The templates show the very shape that was flown, at full size, with no part of it missing.
4. Every page says how far from me that shape landed, even if it was a bad miss.
5. If I'm left-handed, I get a boomerang that's shaped and flown for my left hand.
