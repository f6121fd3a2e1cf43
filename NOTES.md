# Notes

## Open questions about the spec
- **What does it mean for an exclusion to "block" a search?** It's taken to mean that the group would
  have got the search without it. So "running shoes" may be given the single blocking word "red",
  although no group accepts "red hats", because that search never matched the group anyway.
- **What counts toward a size limit, and what happens past it?** A group's size is taken to be its
  rows in the sheet, keywords and exclusions together. A group that's too large is reported and
  written in full, since cutting it would break one of the rules below.
- **Which platform is the sheet for?** The spec names none. Matching is literal, with no plurals,
  misspellings or synonyms, and any-order keywords are written as "Broad".

## Rules that must always hold
1. An added exclusion never blocks a search unless a higher-priority group accepts it.
2. No search that one of my groups accepts is left without an ad, and no group gets a search that I
   didn't ask for.
3. A keyword is dropped only when another in the same group covers all its searches.
4. No group exceeds its size limit without being reported.
5. If a search can still reach two groups, I'm told that those groups overlap.
6. A trace shows what the sheet really does with that search.
