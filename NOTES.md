# Notes

## Open questions
- **How can a believer see anyone walk through a prop, when her looking makes it solid?** We keep
  the rule on solidity exact, for everyone. So somebody can only enter a prop while no believer is
  looking, and a believer loses faith if she comes into view while they're still inside it.
- **Does she lose faith in that prop, or in the whole act?** Only in that prop, and for good.
- **Does the mime count as a believer?** No, or everything near him would be solid. Nor does the dog.

## Rules that must always hold
1. A prop is solid exactly when at least one spectator who believes in it can see it.
2. A spectator believes only in the props that she saw being made.
3. She loses faith in a prop exactly when she sees somebody inside it, and never gets it back.
4. Nobody is ever inside a solid prop, and the mime never stands on nothing.
5. I never fall without a warning, and a warning is never a false alarm.
6. Every hat can be reached.
