# pack-sizes

Reads product titles, one to a line, and works out how much is in each package. It prints a row for each title, in order, with an exact total and the spans that support it, or a reason for review. Given prices, it works out unit prices too.

    stet build -o tmp/pack-sizes
    printf '2 x 6 cans, 330ml, model 500\nBeans 12 oz (340 g)\nRice 500g 1kg\n' | tmp/pack-sizes

```
id	total	unit	readable	review	spans
1	3960000000000000	fL	3960 ml		0-10=2 x 6 cans;12-17=330ml
2	340000000000000	pg	340 g		6-11=12 oz;13-18=340 g
3				conflicting_sizes	5-9=500g;10-13=1kg
```

`pack-sizes [--ids] [--drinks] [--prices [--per LIST]] [FILE]` reads UTF-8 from FILE or standard input. With `--ids`, each line is an id, a tab and a title. It exits with 0 even if some titles need review, with 2 for a wrong option or input that can't be read, and with 3 if output was lost.

## The columns
They're separated by tabs.

| Column | Holds |
|-|-|
| id | The line's number, or its id |
| total, unit | A whole number of picograms (`pg`), femtoliters (`fL`) or `item`s. Units this small keep ounces exact. Read the total as a 64-bit integer, since a spreadsheet or a float may round it |
| readable | The same total, unrounded, in `g`, `ml` or `ct` |
| review | Empty, or one of the reasons below, and then there's no total |
| spans | `START-END=TEXT` for each phrase that was used or is in doubt, joined by `;`. Offsets count bytes from 0 at the title's start, and END is just past the phrase |

| Reason | Example |
|-|-|
| no_quantity | `Blender, model 500` |
| conflicting_sizes | `500g 1kg`, `6 x 330ml (3 L)`, `Shampoo 500ml, Conditioner 250ml (Set of 2)` |
| conflicting_counts | `6 pack, 12 pack` |
| unclear_counts | `2 pack, 100 count`: is that 100 or 200? `6 x 330ml (Pack of 6)`: 6 or 36? `10 boxes, 10 per box` |
| each_or_total | `80 tea bags 250g`, `Twirl 4 pack 136g`: is that the weight of one or of all? |
| bundle | `Gel 200ml with 2 sachets`, `Shampoo 250ml, Conditioner 250ml` |
| loose_number | `500-600g`, `12 Cola 330ml`, `twenty four cans`, `24 x 7UP 330ml`, `Size 4 x 120 diapers`: a number may be part of the quantity, but nothing says how |
| unclear_number | `1.000 g`, `24/12 oz`, `0g`, `Cola.33l` |
| not_whole | `0.0000000000001 g` |
| too_large | `10000 kg`: a total has to fit 63 bits, which is about 9,223 kg or liters |
| not_utf8, no_title | A title in another encoding, or with `--ids` or `--prices`, a line with too few tabs |

The units and pack words are the table in src/words.stet. NOTES.md has the rules for reading a title.

## Drinks
"oz", "ozs", "ounce" and "ounces" are assumed to be a weight, unless the title also has a volume. For a feed of drinks, `--drinks` assumes that they're US fluid ounces. It goes with any of the other options, and the `oz` of `--per` is still a weight.

| Title | Without `--drinks` | With it |
|-|-|-|
| `Cola 12 oz` | 340.1942775 g | 354.88235475 ml |
| `Cola 12 oz, 24 pack` | each_or_total | 8517.176514 ml |
| `Cocoa Mix, Net Wt 12 oz` | 340.1942775 g | the same, since they're just after "wt" or "weight" |
| `Cocoa Mix 12 oz (340 g)` | 340 g | the same, since the title has a weight in another unit |

## Unit prices
With `--prices`, each line is a price, a tab and a title, after the id and its tab if there's `--ids` too. Spans still count from the title's start.

    printf '3 for 10.00\tRice 500g\n$6\tTea 80 bags 250g (Pack of 2)\n' | tmp/pack-sizes --prices --per 100g | cut -f 4,5,7-

```
readable	review	unit_price	per	price_note
500 g		0.6667	100g	
	each_or_total	0.0375	ct	160 ct
```

- **An amount** is an optional `$`, `£` or `€`, which is ignored, one to nine digits, and optionally a point or comma and one or two digits. It has to be above zero. **A price** is an amount, or an offer for 2 to 99 packages, such as `3 for 10.00`.
- **Prices are per** `kg`, `l` or `ct`, by the total's kind. `--per 100g,floz,100ct` replaces any of those, with at most one basis of each kind. A basis is an optional number from 1 to 1000, with no leading zero, touching `g`, `kg`, `oz`, `lb`, `ml`, `l`, `floz`, `pint`, `qt`, `gal` or `ct`. `oz` is a weight.
- **A title in `each_or_total`** is priced by the number of items that its counts give, unless another reason for review fits it too. Its row stays in review, with no total.

Each row gains three columns.

| Column | Holds |
|-|-|
| unit_price | One package's price, times the basis, divided by the total. It's rounded once, to four decimals, with an exact half going up |
| per | The basis, as it was written |
| price_note | The number of items if it's priced by count, as `160 ct`, or why there's no unit price, or nothing |

With no unit price, `per` is empty too, and the note is the first of these that applies. None of them changes the exit code.

| Note | Means |
|-|-|
| no_total | The title is in review, and can't be priced by count |
| bad_price | It isn't an amount or an offer, as with an empty one, `1,299` or a stray space |
| out_of_range | The rounded unit price is zero, or is 1,000,000,000 or more |

## When a total can still be wrong
- A capacity is read as contents. `Storage box 32L` gives 32 liters.
- The program doesn't judge which products are drinks. Without `--drinks`, `Cola 12 oz` gives about 340 g, and not 355 ml. With it, `Cocoa Mix 12 oz` gets a volume too.
- A count in words that isn't read is left out, unless it's just after an x. It's read just before a pack word, or just after "pack of" and the like, so `six mini cans 150ml` and `Six Diet Cokes 150ml` each give 150 ml, and `fifteen 330ml cans` gives 330 ml.
- A count is taken for a dimension if an x joins it to a length, or to a unit such as volts or years. `6 x 12 Year Whisky 70cl` gives 700 ml, and `6 x 3M Glue 50g` gives 50 g. Beside a count, so are two bare numbers, as in `24 x 7 Up (Pack of 2)`.
- A number that names the product is multiplied in by an x, unless it's a year from 1901 to 2099 other than 2000, or just after a label such as "size". `Kronenbourg 1664 x 2 cans` gives 3328, and `Size: 4 x 120 diapers` and `Jumbo Pack Size 4 x 120 diapers` each give 480.
- An x that runs into a name is part of it. `Cola 330ml 65px24` gives 330 ml.
- A number in a name is read as a count just before a pack word, or after "pack of". `Case of Seven Up 330ml` gives 2310 ml.
- A count after a few capitals and a hyphen is taken for a model number. `IPA-12 cans 330ml` gives 330 ml.
- A plural container is taken for what "count" counts. `80 count 250g boxes` gives 20 kg.
- An outer pack with the same count as what's in it is taken for a repeat, unless an x joins that count to a size. `6 cans 330ml (Pack of 6)` gives 1980 ml.
- Equal counts are a repeat unless "per" or a slash and a pack word, or "each", closely follows one. `10 boxes, 10 ct face masks per box` gives 10. A number with two unknown words before "per" is passed over, so `4 boxes, 120 Facial Tissues per Box` gives 4, and so is the second of `12 packs, 12 each`.
- A "total" before `2 pack` or the like is the whole package's. `Colgate Total Net Wt 6 oz, 2 pack` gives one tube.
- A size that's another times the count is still taken for the total if a count or just an opening bracket is between them, if it follows "wt" or "weight", or if either is marked or joined to the count. `Shampoo 500ml (Set of 2), Conditioner 250ml` and `Shampoo 500ml, Conditioner 250ml x 2` each give 500 ml.
- Two products of one size need a word such as "and" between them if their units differ. `Shampoo 250ml, Conditioner 25cl` gives 250 ml.
- A number before a word that isn't in the table may be passed over. `Cola 2 shrink trays of 24 cans 330ml` gives 7920 ml, and `4 tins + 1 tin free` gives 4. So may one after such a word, so `80 ct, crates of 2` gives 80.
- Watts before a slash are a count where one is expected, so `Bulbs, pack of 60 W/ E27` gives 60. A count before "w/o" is taken for watts, so `80 ct, pack of 2 w/o aloe` gives 80. So is one that an x joins to another number, before "w/", so `80 ct x 2 w/ aloe` gives 80.
- A rate that isn't per unit, hour or minute is read as contents, and so is the start of a range of rates. `Pump 500L per day` gives 500 liters, `10g per 100g` gives 10 g, and `400L-500L/h` gives 400 liters.
- A nutrition fact is read as contents from 100 g up, or outside the forms in NOTES.md. `Bar 20g Pea Protein`, `Bar 20g Natural Whey Protein`, `Bar, Protein 20g` and `Bar, Protein: 5g-20g` each give 20 g. Contents under 100 g in those forms are left out, so `30g Whey Protein, 12 sachets` gives 12 ct.
- A code that looks like a size is read as one outside the rules in NOTES.md. `Ref ABCD-500L` and `Model (500L)` each give 500 liters.
- A count just before a fraction is added to it. `Burgers 4 1/4 lb` gives four and a quarter pounds.
- A point between a letter and three digits isn't a decimal mark. `Cola.750l` gives 750 liters.
- A lone CR doesn't end a line. A file whose lines end in one is a single title, and gets one row.

## How it works
Batches of lines are shared among all cores. SIMD code folds 8 KB at a time to lower case (src/fold.stet), and builds bit masks of its numerals, letters, line ends, model labels and number words (src/scan.stet). It then looks up the words around eight numerals at once (src/glances.stet, src/findings.stet), which settles the everyday phrases (src/usual.stet). The rules read the rest (src/phrases.stet), with counts in words written in digits first (src/spelled.stet), and src/combining.stet and src/totals.stet combine what's found. src/ambiguity.stet then refuses a total if the title has a second reading. With `--drinks`, a title that has ounces and no other weight is read again, with fluid ones (src/ounces.stet). With `--prices`, src/quotes.stet divides the price by the total.

On four cores with AVX-512, twenty million titles from bench/catalog.py (1.2 GB) take about 1.5 s and 10 MB of memory, or about 1.9 s with only AVX2. With `--prices`, they take under twice as long, and about as much memory.

## What's proved, and what's tested
The proofs cover the arithmetic, and the rules that combine a title's counts and sizes. Picking those out of the title is only tested. So if a count is missed, or another number is taken for one, the total is wrong although every proof holds. The proofs are about calls that return. Indexes and other arithmetic are checked at run time.

**Proved of a number, given where it is and what the words beside it mean:**
- It's read as exactly what's written. An unclear one, such as the `1.000` of `1.000 g`, is refused, and a clear one of up to 18 digits never is. src/numerals.stet says which are clear.
- A quick reader takes just the numbers of one to five digits, with up to two decimals for a size, in at most seven bytes. It gives the number that the full reader would.
- Converting it to the smallest unit is exact, on the quick path too, and for ounces that are read as fluid ones. It's refused just when the answer isn't whole or doesn't fit.
- The one unit that `--drinks` changes is ounces, to fluid ounces. Which ounces it changes, and that the rest of the title is read as before, are only tested.
- The count in `2 x 6 x 330ml` is exactly the product of its factors. Where such a phrase ends, and that it isn't refused for some other reason, are only tested.

**Proved of a total, given the counts and sizes that were found.** Here `6 cans` counts containers, `80 bags` counts pieces, `4 pack` is a multipack and `Pack of 4` is an outer pack. A size is marked if the title says that it's each item's or the total. Finding those kinds and marks, and passing the marks on, are only tested.
- An outer pack multiplies the count inside it exactly, unless the two are equal. Counts from separate phrases are multiplied in no other way, and one that's marked as the total is never contradicted.
- Equal counts above one never give a total if either was found to be per pack, as in `10 boxes, 10 per box`. Otherwise, counts that are all equal are counted once. Finding that a count is per pack and passing that on are only tested, and so is finding that an x or "of" multiplies equal counts.
- Two different counts of one kind never give a total. Nor do a count of containers and a different one of pieces, if both are above one.
- No count or size is changed or left out, with two exceptions. Milligrams beside a count of pieces are dropped as a dose, and ounces beside a volume become as many fluid ounces.
- A total of weight or volume is exactly one of the sizes, alone or times the number of items. Sizes are never added together. Which size is used, of those that agree, is only tested.
- Every size, alone or times the items, is of the total's kind and within 3% of it. That two metric sizes have to be equal is proved for titles with no count, and only tested for the rest. So is refusing two unrelated sizes when one happens to be the other times the items.
- A size that's marked as each item's is multiplied, and one that's marked as the total isn't.
- A size that's marked as the total, before an outer pack above one, gives a total only if another size, times the items, is within 3% of that total. For `pack of 2 tubes` this is only tested.
- A title's only size isn't multiplied if a "total" may belong to it. Nor is it in `80 bags 250g` or `80 bags, 250g boxes`, where the only count is of pieces, or in `80 bags, 1 x 250g`, where there are more pieces than containers.
- A multipack gets a weight only if a size is marked, or if both the total and one item's weight are stated.
- The shortcuts for titles of up to two phrases give the same total or reason, from the same phrases, as the general rule.

Those rules say what a total can be, and not that a title gets one. That's proved in the two cases below, if the title isn't a bundle, any ounces beside a volume convert exactly, and it has no second reading. A second reading is another way to take the title, as `6 x 330ml (Pack of 6)` may be 6 cans or 36. Spotting bundles and second readings is only tested.
- With no counts, there's a total just when all the sizes agree.
- One count of containers and one size, as in `4 tins 400g` or `6 x 330ml`, give their product if it fits and no "total" is beside the size. But a multipack and one unmarked weight go to `each_or_total`.

That other titles get a total is only tested. So is multiplying an unmarked size in them, as in `400g (Pack of 4)` and `6 cans, 12 oz (340 g)`.

**Proved of a unit price, given what the price and the basis were read as, and the title's total or count:**
- It's the exact quotient, rounded once, with an exact half going up. The division can't overflow.
- There's one just when there's a total or a count to price by, the price is good and the rounded quotient is in range. Otherwise the note is the first that applies.
- A total is priced on the basis of its own kind. A title in review is never priced by weight or volume, and only `each_or_total` is priced by count.
- That count is the number of items that the title's counts give. It's missing just when they give no number, or when the title has a second reading with another reason for review. Passing the count on to the title's row is only tested.

**Only tested:** reading prices and bases, finding the numerals and words, passing a numeral's bytes to the quick reader, the rules and shortcuts that make phrases of them (the halves of `1 lb 8 oz`, rates, nutrition facts and loose numbers too), the units' values, and the output.
- The masks, and whole rows, are compared with a plain scan, on examples and on generated titles that span many pieces. It takes no shortcuts, and has its own symbol table and word lookup.
- The plain scan shares the reading rules and the table of words. So those are checked against answers written by hand, and against titles written from generated packages, spans included.
- The built program's totals for three million titles, and for half a million with `--drinks`, are checked against exact fractions.
- Priced rows are compared with a slow model that reads each title without its price, which checks that no price or basis changes a total, a reason or a span. The built program's unit prices for a million lines are checked against exact fractions.
- With `--drinks`, generated titles get the rows that they would with fluid ounces written out, and one with no ounces keeps its row.
- Generated tests also check that each line gets one row that no other title affects, that the output is UTF-8 with spans of whole characters, that a count in words gives the same answer as its digits, and that neither a labeled model number nor a nutrition fact changes a total.

The rules for reading titles are heuristics, tried on made-up titles and not on a real catalog.
