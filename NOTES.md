# Notes

## Open questions
None.

## Rules that must always hold
1. My birthday, converted and converted back, is the same day. A leap month is never mixed up with the ordinary month, and if my birthday could be in either, I'm asked which. Nobody guesses.
2. A birthday that's worded as lunar is never taken as solar.
3. My zodiac year follows the boundary that the temple has stated.
4. If we don't know my birth hour, the slip says so, and doesn't make one up.
5. The slips have each of our names once, exactly as we confirmed it, in the order that we chose.
6. No slip is printed until we've confirmed the read-back and it's safely in the register.
7. What we confirmed isn't overwritten by a counter that never saw it.
8. The register shows no year that we didn't confirm, and never forgets one that we've had slips for, whatever any counter does later.
9. No place is ever given to two people for the same year. One that an earlier build sold twice stays with both, by rule 10.
10. Once my lamp is confirmed for a year, its place and its price stay mine until my family gives it up for that year. Confirming another year doesn't touch them, and nor does changing the case of the lamp's name.
11. We're charged once for each lamp, at the price that was read back, even if the case of its name changes.
12. `again` gives me only lamps that I myself had last year, and takes none away.
13. If my lamp doesn't get the old number that it asked for, we're told.

## Other rules
**Dates and hours**
- A year below 1000 with no era is a year of the Republic (民國). A lunar date's year is the one in which that lunar year began.
- A date is refused if its 年 isn't after the first number or its 月 isn't after the second. So is one that mentions 閏年, which doesn't say whether the month was a leap month.
- A birth date after today in Tainan (UTC+8) is refused. So is one whose zodiac year depends on a 立春 that the table lacks.
- If just one of a month and its leap month has a thirtieth, that one is taken without asking. Where both fit and the family can't say which, it has to find the solar date, or leave that person out for now.
- A clock time is on the 24-hour clock, so `7:30` is in the morning. It's taken as given, with no allowance for the summer time of past years. A birth after 23:00 keeps its date, and its hour is printed as 夜子時. 吉時 is taken to mean unknown.
- Ages are 虛歲, counted by the lunar New Year whichever boundary the zodiac uses. A zodiac year begins at the start of a day, so an unknown hour never leaves it in doubt. The name of the year beside a person's animal is their zodiac year's.

**Households**
- Slips can be for this lunar year or the next, as of the day that the year is chosen. To reprint them, open the household, give `year N` if they weren't for the usual year, and confirm it again.
- A name or an address is refused if it's unprintable or begins with `/`.
- `/back` from the calendar, leap or hour question asks for that person's date, even after `hour N`. Another `/back` leaves them as they were. The read-back refuses `/back`.
- A new household that matches a saved one in every detail, including how each date was given, gets that one's number, and adds its year to that one's.
- 可能重複 goes by the register as it stands at each read-back, and by today's table. So a saved date that the table can't place, or that two days now fit, matches nobody.
- A household is never deleted, and its number is never given to another. People can be removed from it, but not the last one. Someone who is removed and added again is a new person, with none of their old lamps.
- A household may have 100 people, a name 200 bytes, an address 600, and the register 200,000 households. It's held in memory: 200,000 households of four take about 110 MB, but each of the largest that's allowed takes 280 KB. Each lamp adds about 100 bytes, or more for a long name.

**Saves that don't happen**
- Nothing that's unconfirmed adds a year, or takes or frees a place, whether the `yes` is refused, the save fails, the entry is canceled or the connection ends, as it does after an hour of silence. The exception is `maybe_saved`: the disk may have kept the year and its lamps though no slips were printed, so confirm again.
- `changed_elsewhere` is for another counter's change to that year's lamps, even if this counter made the same one, or to the address or the people, unless this counter made the same one. Once a household has lamps, swapping or replacing people who are alike in every detail counts as a change. Another year, or its lamps, doesn't.
- `lamps_full` names the first lamp that's short, in the temple's order. Its count includes the places that this `yes` would free.

**Lamps**
- In matching a lamp's name, accents count, and so does the dot on a Turkish İ. A dotless ı matches I. Customs can't list two names that match.
- A lamp that the temple has dropped, or renamed, is shown after the listed ones, and can be rolled as long as anyone has it in any year. Nobody new can light it, so `light all` is refused with `no_such_lamp` unless everyone had it. After `unlight`, only `light` brings it back, since `again` leaves it out even if it's confirmed for this year.
- A lamp that's given up is refunded at the price that it was confirmed at.
- A removed person's lamp for another year still counts as the household's, for `has_lamps` and for whether there's a 燈金 line, but 合計 leaves it out.
- `again` goes by last year's lamps as they were when the household was opened. A `new` household has none, even if it matches a saved one.
- A lamp that's read back as 已有人 still asks for its old number, and gets it if it's free by the `yes`. One whose number is beyond today's places asks for none, so it gets no 改號 line.
