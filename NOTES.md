# Notes

## Rules that must always hold
1. A total is exact, in fluid ounces too, whether or not the title says "fl". It's never rounded, and never wraps around.
2. The fast scan gives the same totals and spans as a plain scan, a byte at a time.
3. The same size stated in two units is counted once.
4. A title with conflicting sizes goes to review, without a total, whatever the count.
5. A model number is never taken for a count or a size, and nor is any part of a labeled one.
6. Every product gets one row, in the input's order, and no title affects another's row.
7. If the input is UTF-8, so is the output, and every span is whole characters of its title.
8. A count in words that's read, as below, gives the same total or reason as its digits.
9. A "total" that may be one pack's never stands for the whole package.
10. A rate is never contents, and a nutrition fact in the forms below changes no total.
11. Equal counts that "per" multiplies are never counted once.
12. `--drinks` never changes the row of a title that has no ounces.
13. A unit price is the exact quotient, rounded once, for every price, total and basis.
14. A title in review never gets a price by weight or volume.
15. No price or basis changes a title's total, reason or spans.

## Other rules
### Input and prices
- **Lines.** Blank lines get a row too. CR LF endings and a leading byte-order mark are dropped. Titles may be any length, and their words are English, in any case.
- **Prices** are read exactly as they're written, so "for" is in lower case, and `$`, `£` and `€` are UTF-8. An offer's number is one or two digits, so `02 for 5` is an offer. The units of `--per` are in lower case, and if it's given twice, the last list is used.

### Numbers
- **Decimal marks** are points or commas. Before exactly three digits, only `1,500` for counts, mg, g and ml, and `1.500` for larger units, are read. A size of one or two digits that a point joins to a word, as in `Cola.33l`, goes to `unclear_number`, except after "wt".
- **Fractions** that are read are 1/2, 1/4, 3/4, 1/8 and ½, and `1 lb 8 oz` is one size. A size or count whose `½` touches a word or a point before it, as in `Burgers½ lb`, goes to `unclear_number`.
- **Counts in words** are two to twenty, the tens up to ninety and "dozen". They're read as their digits would be, spans included, just before a pack word or just after "pack of", "case of", "box of" and the like. After a plural they're read only if no word follows, so `2 boxes of six` is 12 and `2 jars of Five Spice` is 2, but they're always read after "packs of" or "packets of" that nothing counts. Elsewhere they're names, unless they're loose, as below. "Twin", "double", "triple" and the like are counts only beside "pack".
- **A model number** is one after a word such as "model", "no." or "SKU", between "number" and a unit, after `#` or `№`, touching letters that aren't a unit or a pack word, or after a hyphen and up to three capitals (`XR-500L`, `WD-40 cans`). `2G` to `5G`, with a capital, are networks.
- **A labeled code** follows "model", "SKU", "MPN" or `#`, with or without "number", "no." or a colon. All of it is a model number: its letters and digits, and any hyphens, slashes, underscores or points between them. Any of those or `=` may join it to the label, and so may a spaced dash, except just after "model" (`New Model - 750ml`). A space ends it. A unit or pack word isn't a code by itself (`Model Twin Pack`).
- **A number with no unit or pack word** is passed over, as in `Heinz 57 Sauce 500ml`, unless it's loose. So is one that an x joins to a length, volts, years or any other unit that isn't listed below, so `6 x 12 Year Whisky 70cl` is 700 ml and `4 x 9V (Pack of 2)` is 2.
- **A loose number** may be part of the quantity, and sends its title to `loose_number`. These are loose:
  - A number that stands where a count might. Beside a size, that's `7 Up 330ml`, `24btl`, `24's`, `can * 24` and `six 330ml cans`, and anywhere it's `10k pcs` and `x 2 dozen`. A K is part of a name only before "cups" or "pods".
  - The number after a plural container or word for pieces, and "of", if nothing counts those, as in `packs of 2` or `cases of two`. It's loose beside a count wherever it would be beside a size.
  - Any number but a model number before one word outside the table, "of", and a count or size (`2 trays of 24 cans`).
  - The N of `+ N free` or `plus N free`, anywhere after a count, whatever is free.
  - Beside a size or count, a bare number that an x joins to a percentage, pence, calories, watts or a name that starts with a digit (`7UP`, `5G`, `2-in-1`), or that comes before one word outside the table, "per" or a slash, and a pack word (`120 Tissues per Box`). One that's counted, as in `Pack of 6 x 7UP` or `4 boxes x 120 Tissues per Box`, isn't bare. Of several, as in `2 x 12 x 7UP`, the span is the first.
  - Beside a size or count, a number in words that isn't read, just after an x (`330ml x six`, `2 x Five Spice 40g`), unless it's a measure's (`x six inches`).
  - A longer number in words, where a count would be read (`twenty four cans`, `half a dozen eggs`, `case of a hundred`).
  - A whole phrase with an x and a size or count, if it starts with a year from 1901 to 2099, except 2000, that no unit touches. So is one that starts with a number with no unit, after one of the table's labels and only spaces (`Size 4 x 120 diapers`, `Vol 6 x 330ml`), but not after "pack size" or "case size". A pack word isn't a unit, so `2019pcs x 2` is loose too.
  - A size or count that a hyphen joins to a model number (`AB12-500G`, `No. 12-500G`), or to one or two capitals that are a unit or the like (`GM-500G`), and a model number just before "pack" (`IPA-12 pack`, `Model 12 pack`).
  - A size or count whose number is split: `1·5 kg`, `1'500 g`, `1. 5 kg`, `1, 5 kg`, `1 and 1/2 kg`, `pack of 1 000`, `pack of 4+1`.
  - A whole number and a fraction, where the words before may own the number (`2-in-1 1/2 gal`, `box of 4 1/4 lb`).

### What isn't contents
- **Other measures,** such as lengths, watts, percentages and prices, are passed over, and so are limits (`up to 20 kg`, `per 100g`).
- **A dose** is milligrams beside a count of pieces, or next to a word for pieces (`500mg tablets x 16`).
- **A rate** is a size followed by a slash or "per", and then a unit of weight or volume, "h", "hr", "hour", "min" or "minute". Spaces may be around the slash, and all of `1 lb 8 oz per gallon` is the rate. With no space before the slash, any unit of the table makes one (`80 g/m2`, `5g/day`). `400g per tin` and `500ml / H2O` are sizes.
- **A nutrition fact** is milligrams, or under 100 g, just after a nutrient and a colon, or before a nutrient. "Of", and one of "net", "total", "added", "dietary", "plant", "whey", "natural", "saturated" or "trans", may come between the weight and the nutrient. But the weight is contents if an x multiplies it (`12 x 60g Protein Bars`, `Protein: 60g x 12`), or if it's before "sugar free", "fat free" or "caffeine free", with a space or a hyphen. Both weights of `60g Protein: 20g` are facts, and the "total" of `1600g Total Fat: 5g` may be the size's, as a brand's may.

### Counts
- **Different counts** are multiplied only where the title says so, by an x, "of" or "pack of".
- **An x** may be `×` or `*`. Between separate phrases it may stand past a bracket or a container (`330ml cans x 6`), but there a `*` only relates two sizes, as below.
- **An outer pack** is `pack of 2`, `case of 4`, `qty 2`, a lone `x2` or the like. **A multipack** is a count above one before pack, pk, packs, bars and the like, or `twin pack`.
- **Equal counts** are one count stated twice, as in `12 cans (pack of 12)`, `Pack of 6 (6 x 330ml)`, `6 x 330ml (Pack of 6 cans)` and `2x Cola 2 pack`. Above one, they go to `unclear_counts` in these cases:
  - The title multiplies the two phrases, as in `twin pack x 2`, `(6 x 330ml) x 6` or `case of 6 six packs`.
  - An outer pack follows a count that an x joins to a size, as in `6 x 330ml (Pack of 6)`.
  - Either is followed by "per" or a slash and then a pack word, even in `12 cans / Pack of 12`. One word may come before "per", and a pack word before the slash. Or either is followed by "each" or "in each", unless that marks a size, as in `12 cans each 330ml` or `12 x 330ml each`. An opening bracket may come before "per" or "each", but a comma may not. These come ahead of `each_or_total`.
- **"w/"** joins products as "with" does, between two quantities, and "w/o" and "w/out" don't. Just after a number, it's "with" only if that's the number of `pack of 2`, `box of 12`, `2 packs of 6`, `qty 2`, a lone `x2` or the like. Otherwise it's watts, as in `Bulb 60 W/ E27` and `80 ct x 2 w/ aloe`, and so is a "w" that touches its number, and that of `pack of 2 w/o aloe`.

### Sizes
- **Units.** Fluid ounces, pints, quarts and gallons are US ones, so `4 pints (2.27 L)` goes to review. Any US size with two decimals is a whole number of the smallest unit.
- **Two sizes are the same size** only if they're equal, when both are metric or in one US unit. Any other two may differ by 3% of the larger, as in `12 oz (340 g)`. The total uses the metric one, or else the finest US unit. But equal sizes in one unit go to `bundle` if a word outside the table is anywhere between them, unless an x multiplies just one of them, as in `330ml Original 24 x 330ml`.
- **A size beside a count** is each item's or the total, by the kind of count. Where the title has to say which and doesn't, it goes to `each_or_total`.
  - Beside containers (`4 tins`, `Pack of 4`), it's each one's, and so is a volume beside a multipack.
  - For a weight beside a multipack, the title has to say: by an x or "of" between the two, by "each" or "total" beside the weight, by a plural container just after it (`12oz cans`), or by a second size that's the matching total. An x or "of" that only joins counts, as in `2 x 4 pack 136g`, doesn't say.
  - Beside pieces (count, bags, tablets), it has to say by "each", "total" or an x. If a container is counted too, as in `80 bags, 1 x 250g`, "each" and an x don't say. A plural container after the size means "each" beside "count", "ct", "cnt", `box of 24` and `24 per case`, but not beside other pieces, as in `80 bags, 250g boxes`.
- **"Total"** with a word for the weight (`Total Net Wt. 2 kg`, `2 kg total weight`) marks the package's size, across punctuation too. A bare "total" across punctuation, as in `6 cans, 2 kg (total)`, may be a brand, and goes to `each_or_total`. So does a size that's marked as the total before an outer pack above one, or before `pack of 2 tubes`, unless another size gives one item's and matches. After the outer pack, or before `2 pack` or `twin pack`, it's the package's.
- **The larger of two sizes** beside a count may be the total, as in `400g (4 x 100g)`. It has to match, and the title has to relate the two, or it's `conflicting_sizes`.
  - They're related if either is marked as each item's or the total, if an x, a `*` or "of" joins either to a count, if the larger is just after "wt" or "weight", or if what's between them is a count, or only `(` or `[` and any spaces. Sizes that agree count as one, so any of them may have the mark, and a count among them isn't between the two.
  - Two with only a slash and any spaces between them have to be the same size, unless either is marked.
  - A bare "total" may be a brand, and is no mark, as in `Gel 75ml, Colgate Total 150ml (Set of 2)` and `6 cans 330ml, 1.98 L (total)`. But it relates the two if it's the only word between the smaller and the larger after it, as in `6 cans 330ml, total 1.98 L`.
- **With `--drinks`,** `12 oz` is read as `12 fl oz` would be, by every other rule, so `1.125 oz` is `not_whole` and `Cola 12 oz, Soda 12 fl oz` is a `bundle`. README.md gives the two exceptions. For the first, the whole word "wt" or "weight" has to be just before the ounces' number, with no letter or digit between, and even those ounces are fluid beside a volume or other ounces, as in `Cocoa 6 x 2 oz, Net Wt 12 oz`. For the second, `1 lb 8 oz` has a weight in another unit, but a dose, a nutrition fact, a rate or a limit isn't one.
