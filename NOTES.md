# Notes

## Open questions about the spec
- Does "separating neighboring vowels" include splitting a diphthong that she marked as one syllable
  (diérese)? Taken as no: her breaks stand. To allow it she marks the break, as in `sa/u/*da/de`.
- How many vowels may merge in a row? The spec sets no limit, so each meeting of two vowels is
  decided by itself. She can fix one apart where a long run offends her ear.
- Is the length always seven? It starts at seven, and each file can have another.

## Rules that must always hold
1. A line is said to fit only when the reading that I'm shown has exactly the count that I asked for.
2. Every join that I fix, together or apart, is honored in every reading, whatever my preferences.
3. Syllables after the last stress never add to the count.
4. My words are never altered: not a letter, an accent, a capital, a space or a comma.
5. If some reading that I allow gives the line its length, the program finds one.
6. Only neighboring vowels merge.
7. What I save comes back as I left it, and the words that I have marked are remembered.
