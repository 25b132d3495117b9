# Notes

## Open questions for the owner
- **Were any households saved by the first version?** It didn't record whether the family chose a lunar date's month, so those dates count as chosen. If a correction to the table gives such a month a leap month, ask those families again with `birth N`. Retyping one of them as `new` gives it a second number, and the first version can't open the register once this one has saved a lunar date that needed no leap question.
- **Which temple?** SPEC.md gives no table of months, boundary or list of observances. So the server reads them from a folder, and temple/ holds a sample for the temple to check against its own almanac.
- **Does a zodiac year begin on a day, or at a moment?** Here it begins at the start of a day, so an unknown birth hour can never leave someone's zodiac in doubt.
- **Does a birth after 23:00 belong to the next day?** Here it doesn't. The date is kept, and the hour is printed as 夜子時.
- **Who may connect?** SPEC.md has no sign-in, so anyone who can reach the port can read, change and fill the register. It's held in memory: 200,000 households of four take 70 MB, but each of the largest that's allowed takes 270 KB.
- **Is a search by one whole name enough?** If over 100 households share a name, a later one can only be found by another relative or by its number. The alternative is to search by address too.
- **Should a household ever be deleted?** People can be removed from one, but the last person and the household itself can't be.

## Rules that must always hold
1. My birthday, converted and converted back, is the same day. A leap month is never mixed up with the ordinary month.
2. If my lunar birthday could be in either of two months, I'm asked which. Nobody guesses.
3. My zodiac year follows the boundary that the temple has stated.
4. If we don't know my birth hour, the slip says so, and doesn't make one up.
5. The slips have each of our names once, exactly as we confirmed it, in the order that we chose.
6. No slip is printed until we've confirmed the read-back and it's safely in the register.
7. What we confirmed isn't overwritten by a counter that never saw it.
8. Once we've had slips for a year, the register never forgets that year, whatever any counter does later.
9. The register shows no year that we didn't confirm.

## Other rules
- A year below 1000 with no era is a year of the Republic (民國). A lunar date's year is the one in which that lunar year began.
- A date is refused if its 年 isn't after the first number or its 月 isn't after the second. So is one that mentions 閏年, which doesn't say whether the month was a leap month.
- If just one of a month and its leap month has a thirtieth, that one is taken without asking.
- A family that can't say which of two months it was has to find the solar date, or leave that person out for now.
- A birth date after today in Tainan (UTC+8) is refused. So is one whose zodiac year depends on a 立春 that the table lacks.
- A clock time is on the 24-hour clock, so `7:30` is in the morning. It's taken as given, with no allowance for the summer time of past years. 吉時 is taken to mean unknown.
- Ages are 虛歲, counted by the lunar New Year whichever boundary the zodiac uses. The name of the year beside a person's animal is their zodiac year's.
- Slips can be for this lunar year or the next, as of the day that the year is chosen. To reprint them, open the household, give `year N` if they weren't for the usual year, and confirm it again.
- The register keeps each date in the calendar that it was given in, so a corrected table applies to everyone. If the table can't place a saved date, it's asked for again before the read-back. So is a lunar date that needed no leap question when it was given, and needs one now.
- Whitespace at either end of a name or an address is dropped before the read-back, and nothing else is changed. One that's unprintable or begins with `/` is refused.
- `/back` from the calendar, leap or hour question asks for that person's date, even after `hour N`. Another `/back` leaves them as they were.
- A new household that matches a saved one in every detail, including how each date was given, gets that one's number, and adds its year to that one's.
- A year that another counter added is no reason to refuse a `yes`. A change to the address or the people is.
- A refused `yes`, a save that fails and `/cancel` add no year. After `maybe_saved`, the disk may have kept the year though no slips were printed, so confirm again.
- `find` needs a whole name, overlooks spaces, case and variation marks, and lists the first 100 households.
- A household may have 100 people, a name 200 bytes, an address 600, and the register 200,000 households.
- What isn't confirmed is dropped when a connection ends, as it does after an hour of silence.
