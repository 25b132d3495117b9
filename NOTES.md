# Notes

## Open questions
None.

## Rules that must always hold
1. My birthday, converted and converted back, is the same day. A leap month is never mixed up with the ordinary month.
2. If my lunar birthday could be in either of two months, I'm asked which. Nobody guesses.
3. My zodiac year follows the boundary that the temple has stated.
4. If we don't know my birth hour, the slip says so, and doesn't make one up.
5. The slips have each of our names once, exactly as we confirmed it, in the order that we chose.
6. No slip is printed until we've confirmed the read-back and it's safely in the register.
7. What we confirmed isn't overwritten by a counter that never saw it.
8. Once we've had slips for a year, the register never forgets that year, whatever any counter does later.
9. The register shows no year that we didn't confirm.
10. No place is ever given to two people for the same year. One that an earlier build sold under two spellings stays with both, by rule 11.
11. Once my lamp is confirmed, its place stays mine until my family gives it up.
12. We're charged once for each lamp, at the price that was read back.
13. `again` gives me only lamps that I myself had last year, and takes none away.
14. Last year's places and prices stay as they were when we confirm this year's.
15. If my lamp doesn't get the old number that it asked for, we're told.
16. A birthday that's worded as lunar is never taken as solar.
17. Changing the case of a lamp's name frees no place, and charges nobody again.

## Other rules
- A year below 1000 with no era is a year of the Republic (民國). A lunar date's year is the one in which that lunar year began.
- A date is refused if its 年 isn't after the first number or its 月 isn't after the second. So is one that mentions 閏年, which doesn't say whether the month was a leap month.
- If just one of a month and its leap month has a thirtieth, that one is taken without asking.
- A family that can't say which of two months it was has to find the solar date, or leave that person out for now.
- A birth date after today in Tainan (UTC+8) is refused. So is one whose zodiac year depends on a 立春 that the table lacks.
- A clock time is on the 24-hour clock, so `7:30` is in the morning. It's taken as given, with no allowance for the summer time of past years. 吉時 is taken to mean unknown.
- A birth after 23:00 keeps its date, and its hour is printed as 夜子時.
- A zodiac year begins at the start of a day, so an unknown birth hour never leaves it in doubt.
- Ages are 虛歲, counted by the lunar New Year whichever boundary the zodiac uses. The name of the year beside a person's animal is their zodiac year's.
- Slips can be for this lunar year or the next, as of the day that the year is chosen. To reprint them, open the household, give `year N` if they weren't for the usual year, and confirm it again.
- The register keeps each date in the calendar that it was given in, so a corrected table applies to everyone. If the table can't place a saved date, it's asked for again before the read-back. So is a lunar date that needed no leap question when it was given, and needs one now.
- Whitespace at either end of a name or an address is dropped before the read-back, and nothing else is changed. One that's unprintable or begins with `/` is refused.
- `/back` from the calendar, leap or hour question asks for that person's date, even after `hour N`. Another `/back` leaves them as they were.
- A new household that matches a saved one in every detail, including how each date was given, gets that one's number, and adds its year to that one's. If any that it matches has lamps for that year, it's refused with `has_lamps`.
- 可能重複 goes by the register as it stands at each read-back, and by today's table. So a saved date that the table can't place, or that two days now fit, matches nobody.
- A year that another counter added is no reason to refuse a `yes`, and nor are its lamps for another year. A change to that year's lamps is, even if this counter made the same one. So is a change to the address or the people, unless this counter made the same one. Once a household has lamps, swapping or replacing people who are alike in every detail counts as a change.
- A refused `yes`, a save that fails and `/cancel` add no year, and take or free no place. After `maybe_saved`, the disk may have kept the year and its lamps though no slips were printed, so confirm again.
- A lamp's name is matched whatever its case or width, so `LED燈` and `ｌｅｄ燈` are one lamp, as are `Táu燈` and `TÁU燈`, and customs can't list both. Accents count, and so does the dot on a Turkish İ. A lamp that's given any other new name is a new lamp, and the old one is dropped.
- A dropped lamp is shown after the listed ones. Nobody new can light it, so `light all` is refused with `no_such_lamp` unless everyone had it. It can be rolled as long as anyone has it in any year.
- A lamp that's given up is refunded at the price that it was confirmed at. Someone who is removed and added again is a new person, with none of their old lamps.
- A removed person's lamp for another year still counts as the household's, for `has_lamps` and for whether there's a 燈金 line, but 合計 leaves it out.
- A `yes` gives every 續 its number before any other lamp takes the lowest free place, so a relative's 待配 can't take it. A number that the same `yes` gives up counts as free.
- `again` goes by last year's lamps as they were when the household was opened. A `new` household has none, even if it matches a saved one.
- A lamp that's read back as 已有人 still asks for its old number, and gets it if it's free by the `yes`. One whose number is beyond today's places asks for none, so it gets no 改號 line.
- `again` leaves out a dropped lamp even if it's confirmed for this year, so only `light` brings that back after `unlight`.
- `year N` for the year that's already being read back keeps the lamp choices.
- `lamps_full` names the first lamp that's short, in the temple's order. Its count includes the places that this `yes` would free.
- `find` needs a whole name, overlooks spaces, case and variation marks, and lists the first 100 households. It tells 峯 from 峰. A later one is found by another relative's name, or opened by its number.
- A household is never deleted, and its number is never given to another. People can be removed from it, but not the last one.
- A household may have 100 people, a name 200 bytes, an address 600, and the register 200,000 households. It's held in memory: 200,000 households of four take about 110 MB, but each of the largest that's allowed takes 280 KB. Each lamp adds about 100 bytes, or more for a long name.
- What isn't confirmed is dropped when a connection ends, as it does after an hour of silence.
