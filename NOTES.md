# Notes

## Open questions
- **What is the village's rule about lanes?** SPEC.md doesn't give it, so the clerk chooses on each run: stop at a lane, reach a given distance over it, or write to the whole lane. With no option, only lots that share a border are listed.
- **When are two owners the same?** Here it's when both the name and the mailing address match, apart from case and spacing. One person who is listed at two addresses gets two notices, since merging two people of one name would leave one of them without a letter.
- **Does the owner of the fence's lot get a notice for their other lots?** Here they do, since the applicant may be a tenant. The list marks that notice.

## Rules that must always hold
1. No neighbor is left off the list, and nobody is on it whom the clerk's rule doesn't name.
2. If my lot borders yours, yours borders mine.
3. Neighbors come out in clockwise order.
4. A lot that touches mine only at a corner is listed only if the clerk's rule says so.
5. An owner gets one notice, and it names all of their affected lots.
6. Outlines that overlap and map files that are damaged are refused, and never give a wrong list.
7. Who borders whom takes about four bits for each border, plus small directories.
