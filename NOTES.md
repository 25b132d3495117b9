# Notes

## Open questions for the owner
- **Which temple?** SPEC.md gives no table of months, boundary or list of observances. So the server reads them from a folder, and temple/ holds a sample for the temple to check against its own almanac.
- **Does a zodiac year begin on a day, or at a moment?** Here it begins at the start of a day, so an unknown birth hour can never leave someone's zodiac in doubt.
- **Does a birth after 23:00 belong to the next day?** Here it doesn't. The date is kept, and the hour is printed as 夜子時.
- **Who may connect?** SPEC.md has no sign-in, so anyone who can reach the port can read and change the register.

## Rules that must always hold
1. My birthday, converted and converted back, is the same day. A leap month is never mixed up with the ordinary month.
2. If my lunar birthday could be in either of two months, I'm asked which. Nobody guesses.
3. My zodiac year follows the boundary that the temple has stated.
4. If we don't know my birth hour, the slip says so, and doesn't make one up.
5. The slips have each of our names once, exactly as we confirmed it, in the order that we chose.
6. No slip is printed until we've confirmed the read-back and it's safely in the register.
7. What we confirmed isn't overwritten by a counter that never saw it.
