# Notes

## Open questions
- **Is the row that's on the loom "already woven"?** The app can't see how many of its knots are tied, so it's locked along with the finished rows. To correct it, the designer pauses the loom, which unlocks it unless one part of it is finished.
- **Which way up is a pattern?** The first line typed is row 1, and is woven first. It's drawn at the bottom, as it sits on an upright loom, so that the rug doesn't come out mirrored.
- **Where is a row divided?** In the middle, unless the designer chooses another knot. The left weaver gets the odd one.
- **Can a loom or a weaver have several rugs?** Yes. A loom's name is only a label, and nothing stops two rugs from having the same one.

## Rules that always hold
Who may see and do what:
- A weaver sees only the rugs that she's assigned to, and none of their rows beyond the one on the loom.
- Only a rug's two weavers move it forward or back, and each marks only her own part finished.
- A designer sees every rug in the workshop, but changes only her own. An admin may change any.
- Someone who has just joined is a weaver with no rugs. A visitor sees nothing.

Weaving:
- The two weavers' parts cover every knot of a row exactly once, and each has at least one knot.
- A loom's two weavers are different people.
- Neither weaver gets the next row until both have finished this one.
- A repeated or late press never skips a row. A press counts only for the row that was on her screen, and not for the same row after it has been unpicked.
- Unpicking moves both weavers back to the start of the same row. If both report the same unpicking, it counts once.
- Nobody changes or removes a row that's woven or partly woven, or the colors that its letters stand for.
- While the loom is running, the designer can't change the row that's on it, or where it's divided.
- The knots still needed in a color are all of its knots, less those in finished rows and in a finished part of the current row.
- A rug's history is never rewritten.

## Other rules
