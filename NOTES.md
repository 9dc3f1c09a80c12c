# Notes

## Open questions
- Two people give the same street address and no apartment, in a building where others give one.
  They may be a couple in the main house, or strangers who both left out their number. Their
  addresses are the same, so they share a letter. Should they be held back instead?
- The brief names no country. The built-in abbreviations, envelopes and labels are those of the US.
- The brief gives no limits for the envelopes. They are 5 sheets for a small one and 10 for a medium
  one unless the command says otherwise, and a large one takes anything.

## Rules that must always hold
1. Everyone on the list is in exactly one letter, or on the held list with a reason.
2. People in different apartments never share a letter.
3. Someone who asked for separate mail never shares a letter.
4. Everyone else at one address gets one letter between them, and its wording agrees with how many
   they are.
5. No letter goes out with an unfilled blank.
6. The labels follow the letters' order exactly.
7. A letter loses no words on its way to the page, and goes in an envelope that holds all its sheets.
