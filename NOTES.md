# Notes

## Open questions about the spec
- **Does a bare "total" mark the larger of two sizes?** It may be a brand, so `Gel 75ml, Colgate Total 150ml (Set of 2)` and `6 cans 330ml, 1.98 L (total)` go to `conflicting_sizes`. It does if it's the only word between the smaller and the larger after it, so `6 cans 330ml, total 1.98 L` is 1980 ml. The alternative is that it always does, or never.
- **Is a number that an x joins to volts, years or the like a count?** The ticket names only percentages, pence, calories, watts and names, so `6 x 12 Year Whisky 70cl` is still 700 ml, and `4 x 9V (Pack of 2)` is 2. The alternative is `loose_number` for every unit but a length.

## Rules that must always hold
1. A total is exact. It's never rounded, and never wraps around.
2. The fast scan gives the same totals and spans as a plain scan, a byte at a time.
3. The same size stated in two units is counted once.
4. A title with conflicting sizes goes to review, without a total, whatever the count.
5. A model number is never taken for a count or a size, and nor is any part of a labeled one.
6. Every product gets one row, in the input's order, and no title affects another's row.
7. If the input is UTF-8, so is the output, and every span is whole characters of its title.
8. A count in words that's read, as below, gives the same total or reason as its digits.
9. A "total" that may be one pack's never stands for the whole package.
10. A rate is never contents.
11. A unit price is the exact quotient, rounded once, for every price, total and basis.
12. A title in review never gets a price by weight or volume.
13. No price or basis changes a title's total, reason or spans.
14. A total from fluid ounces is exact, whether or not the title says "fl".
15. `--drinks` never changes the row of a title that has no ounces.
16. A nutrition fact in the forms below changes no total.
17. Equal counts that "per" multiplies are never counted once.

## Other rules
- The smallest units are picograms, femtoliters and items, in which US sizes with two decimals are whole.
- Two metric sizes, or two in one US unit, are the same size only if they're equal. Any other two may differ by 3% of the larger, as in `12 oz (340 g)`. The total uses the metric one, or else the finest US unit.
- `12 cans (pack of 12)` is one count stated twice, so it's 12. But two such phrases that the title multiplies, as in `twin pack x 2`, `(6 x 330ml) x 6` or `case of 6 six packs`, go to `unclear_counts`. So does an outer pack above one, after an equal count that an x joins to a size, as in `6 x 330ml (Pack of 6)`. `Pack of 6 (6 x 330ml)`, `6 x 330ml (Pack of 6 cans)` and `2x Cola 2 pack` are repeats.
- Equal counts above one go to `unclear_counts`, ahead of `each_or_total`, if either is followed by "per" or a slash and then a pack word, even in `12 cans / Pack of 12`. One word may come before "per", and a pack word before the slash. They go there too if either is followed by "each" or "in each", unless that marks a size, as in `12 cans each 330ml` or `12 x 330ml each`. An opening bracket may come before "per" or "each", but a comma may not.
- Equal sizes in one unit go to `bundle` if a word outside the table is anywhere between them, unless an x multiplies just one of them, as in `330ml Original 24 x 330ml`. An x may be `×` or `*`, and may stand past a bracket or a container (`330ml cans x 6`), but "of" isn't one.
- Between two quantities, "w/" joins products as "with" does. "w/o" and "w/out" don't.
- "w/" is "with" just after the number of `pack of 2`, `case of 4`, `box of 12`, `2 packs of 6`, `qty 2`, a lone `x2` and the like. After any other number it's watts, as in `Bulb 60 W/ E27` and `80 ct x 2 w/ aloe`, and so is a "w" that touches its number, and that of `pack of 2 w/o aloe`.
- Without `--drinks`, `12 oz` is a weight, even for a drink, unless the title also has a volume.
- With `--drinks`, `12 oz` is read as `12 fl oz` would be, by every other rule. So `12 oz, 24 pack` has a total, `1.125 oz` is `not_whole`, and `Cola 12 oz, Soda 12 fl oz` is a `bundle`.
- `--drinks` leaves ounces alone if their number is just after the whole word "wt" or "weight", with no letter or digit between. So those of `Net 12 oz`, `Lightweight 12 oz`, `weight of 12 oz` and `Net Wt 6 x 12 oz` are fluid.
- `--drinks` leaves a title alone if it has a weight in another unit, as `12 oz (340 g)` and `1 lb 8 oz` do. A dose, a nutrition fact, a rate or a limit isn't one.
- With `--drinks`, ounces after "wt" are fluid beside a volume, and other ounces are one. So `Cocoa 6 x 2 oz, Net Wt 12 oz` is a volume.
- Fluid ounces, pints, quarts and gallons are US ones, so `4 pints (2.27 L)` goes to review.
- A capacity is read as contents, so `Storage box 32L` is 32 liters.
- Words are English, in any case.
- The words two to twenty, the tens up to ninety and "dozen" are read as their digits would be, spans included, just before a pack word or just after "pack of", "case of", "set of", "box of" and the like. After a plural they're read only if no word follows, so `2 boxes of six` is 12 and `2 jars of Five Spice` is 2. After "packs of" or "packets of" that nothing counts they're always read, so `330ml packs of two` goes to `loose_number`, as `packs of 2` does. Elsewhere, except after an x, they're names, so `six mini cans` and `fifteen 330ml cans` are one can, though `six 330ml cans` goes to review. "Twin", "double", "triple" and the like are counts only beside "pack".
- The number of `packs of 2`, `boxes of 2`, `cases of two` or `bags of 2` that nothing counts goes to `loose_number` beside a count, wherever it would beside a size. That holds for each of the table's plural containers and words for pieces.
- A longer number in those places (`twenty four cans`, `half a dozen eggs`, `case of a hundred`) goes to `loose_number`.
- Totals are weights, volumes or counts. Lengths, watts, percentages and prices are passed over.
- A number is a model number after a word such as "model", "no." or "SKU", between "number" and a unit, after `#` or `№`, when it touches letters that aren't a unit or a pack word, or after a hyphen and up to three capitals (`XR-500L`). A size or count goes to `loose_number` if a hyphen joins it to a model number (`AB12-500G`, `No. 12-500G`), or to one or two capitals that are a unit or the like (`GM-500G`). The 12 of `IPA-12 cans` is a model number, as in `WD-40 cans`, and only `IPA-12 pack` goes to review. `2G` to `5G`, with a capital, are networks.
- After "model", "SKU", "MPN" or `#`, with or without "number", "no." or a colon, the whole code is a model number: its letters and digits, and any hyphens, slashes, underscores or points between them. Any of those or `=` may join it to the label, and so may a spaced dash, except just after "model" (`New Model - 750ml`). A space ends it, and quantities after it count. A unit or pack word isn't a code by itself (`Model Twin Pack`), and `Model 12 pack` goes to review.
- Any other number with no unit or pack word is passed over, unless it stands where a count might. So `Heinz 57 Sauce 500ml` has a total, and `7 Up 330ml` goes to review. So do `24btl`, `24's` and `can * 24` beside a size, and `10k pcs` and `x 2 dozen` anywhere. A K is part of a name only before "cups" or "pods".
- Any number but a model number goes to `loose_number` before one word outside the table, "of", and a count or size, as in `2 trays of 24 cans`.
- In a title with a size or count, a bare number goes to `loose_number` if an x joins it to a percentage, pence, calories, watts or a name that starts with a digit, such as `7UP`, `5G` or `2-in-1`. Of several, as in `2 x 12 x 7UP`, the span is the first. One that's counted, as in `Pack of 6 x 7UP`, isn't bare.
- So does a number in words that isn't read, just after an x, as in `330ml x six` and `2 x Five Spice 40g`, unless it's a measure's, as in `x six inches`.
- A phrase with an x goes to `loose_number`, with the phrase as its span, if it starts with a year from 1901 to 2099, except 2000, that no unit touches. So does one that starts with a number with no unit, after any of the table's labels and only spaces, as in `Size 4 x 120 diapers` and `Vol 6 x 330ml`, but not after "pack size" or "case size". A pack word isn't a unit, so that goes for `2019pcs x 2` too. Numbers that state no size or count aren't a phrase, so `Size 8 x 10` and `1920 x 1080` are still passed over beside a count.
- In a title with a size or count, a bare number goes to `loose_number` before one word outside the table, "per" or a slash, and a pack word, as in `120 Tissues per Box`. That of `4 boxes x 120 Tissues per Box` is counted, so it isn't bare.
- The N of `+ N free` or `plus N free` goes to `loose_number` anywhere after a count, whatever is free. With no count before it, it's passed over.
- `20g protein` (under 100 g), `5mg/ml`, `per 100g` and `up to 20 kg` aren't contents. Nor are milligrams beside a count of pieces, or next to a word for pieces (`500mg tablets x 16`), which are a dose.
- A rate is a size followed by a slash or "per", and then a unit of weight or volume, "h", "hr", "hour", "min" or "minute". Spaces may be around the slash, and all of `1 lb 8 oz per gallon` is the rate. With no space before the slash, any unit of the table makes one (`80 g/m2`, `5g/day`). `400g per tin` and `500ml / H2O` are sizes, and so are the first of `10g per 100g`, `500L per day` and `400L-500L/h`.
- A weight is read as that of `20g protein` is just after a nutrient and a colon, and where one of "net", "total", "added", "dietary", "plant", "whey", "natural", "saturated" or "trans" comes before the nutrient. Both weights of `60g Protein: 20g` are facts. The "total" of `1600g Total Fat: 5g` may be the size's, as a brand's may.
- A weight is contents and not nutrition if an `x` multiplies it (`12 x 60g Protein Bars`, `Protein: 60g x 12`), or if it's before "sugar free", "fat free" or "caffeine free", with a space or a hyphen.
- Different counts are multiplied only where the title says so, by `x`, `×`, `*`, "of" or "pack of".
- A size beside containers (`4 tins`, `Pack of 4`) is of each one, and so is a volume beside a multipack. Beside pieces (count, bags, tablets), the title has to say which, by "each", "total" or `x`. If a container is counted too, even one, "each" and `x` don't say, so `80 bags, 1 x 250g` goes to `each_or_total`.
- Among words for pieces, a plural container after a size means "each" only beside "count", "ct" or "cnt", as in `12 oz cans, 24 count`, and so `80 count 250g boxes` is 20 kg. Beside the others the size is as if unmarked, so `80 bags, 250g boxes` goes to `each_or_total`. It means "each" beside `box of 24` and `24 per case` too.
- A multipack is a count above one before pack, pk, packs, bars and the like, or `twin pack`. A weight beside one goes to `each_or_total` unless the title says which: by `x` or "of" between the two, by "each" or "total" beside the weight, by a plural container just after it (`12oz cans`), or by a second size that's the matching total. An `x` or "of" that only joins counts, as in `2 x 4 pack 136g`, doesn't say.
- "Total" with a word for the weight (`Total Net Wt. 2 kg`, `2 kg total weight`) marks the package's size, across punctuation too. A bare "total" across punctuation, as in `6 cans, 2 kg (total)`, may be a brand, and goes to `each_or_total`.
- A size that's marked as the total, before an outer pack above one, goes to `each_or_total`, unless another size gives one item's and matches. After the outer pack it's the package's. An outer pack is `pack of 2`, `case of 4`, `qty 2`, a lone `x2` or the like, and for this rule `pack of 2 tubes` too. `2 pack` and `twin pack` aren't, so a total before them is the package's.
- Where a title has a count and two sizes, the larger may be the total, as in `400g (4 x 100g)`. It has to match, and the title has to relate the two, or it's `conflicting_sizes`. It does if either is marked as each item's or the total, if an x or "of" joins either to a count, if the larger is just after "wt" or "weight", or if what's between them is a count, or only `(` or `[` and any spaces. Sizes that agree count as one, so any of them may have the mark, and a count among them isn't between the two. Two sizes with only a slash and any spaces between them have to be the same size, or it's `conflicting_sizes`, unless either is marked as each item's or the total. A "total" that may be a brand isn't a mark, for either rule.
- A point or a comma can be a decimal mark. Before exactly three digits, only `1,500` for counts, mg, g and ml, and `1.500` for larger units, are read.
- A size of one or two digits that a point joins to a word, as in `Cola.33l`, goes to `unclear_number`, except after "wt". `Net Wt.16 oz` and `Choc.200g` are read.
- A size or count whose number is split some other way goes to `loose_number`: `1·5 kg`, `1'500 g`, `1. 5 kg`, `1, 5 kg`, `1 and 1/2 kg`, `pack of 1 000`, `pack of 4+1`.
- The fractions 1/2, 1/4, 3/4, 1/8 and ½ are read, and so is `1 lb 8 oz`. A whole number and a fraction go to `loose_number` where the words before may own the number, as in `2-in-1 1/2 gal` or `box of 4 1/4 lb`. A size or count whose `½` touches a word or a point before it, as in `Burgers½ lb`, goes to `unclear_number`.
- Blank lines get a row too. CR LF endings and a leading byte-order mark are dropped. A lone CR doesn't end a line. Titles may be any length.
- A title in `each_or_total` is priced by the number of items that its counts give, unless `bundle`, `conflicting_sizes` or `unclear_counts` fits it too. If its price is bad or out of range, the note says that, and not the number.
- A price is read exactly as it's written, so "for" is in lower case, and `$`, `£` and `€` are UTF-8. An offer's number is one or two digits, so `02 for 5` is an offer.
- The units of `--per` are in lower case. If `--per` is given twice, the last list is used.
