# pack-sizes

pack-sizes works out how much is in each package from its product title, so that a catalog team can compare unit prices. It reads titles, one to a line, and prints a row for each, in order. A row has an exact weight, volume or count and the words that support it, or else a reason why a person should review the title.

## Running it
Build the program, and give it some titles.

    stet build -o tmp/pack-sizes
    printf '2 x 6 cans, 330ml, model 500\nBeans 12 oz (340 g)\nRice 500g 1kg\n' | tmp/pack-sizes

```
id	total	unit	readable	review	spans
1	3960000000000000	fL	3960 ml		0-10=2 x 6 cans;12-17=330ml
2	340000000000000	pg	340 g		6-11=12 oz;13-18=340 g
3				conflicting_sizes	5-9=500g;10-13=1kg
```

The full command is `pack-sizes [--ids] [--drinks] [--prices [--per LIST]] [FILE]`. It reads UTF-8 from FILE or standard input, and with `--ids`, each line is an id, a tab and a title. It exits with 0 even if some titles need review, with 2 for a wrong option or unreadable input, and with 3 if output was lost. Twenty million titles take about 1.5 seconds on four cores with AVX-512.

The columns are separated by tabs.
- **id** is the line's number, or its id.
- **total** is a whole number of the **unit**, which is picograms, femtoliters or items. Units this small keep ounces exact. Read it as a 64-bit integer, since a spreadsheet may round it.
- **readable** is the same total, unrounded, in `g`, `ml` or `ct`.
- **spans** has `START-END=TEXT` for each phrase that was used or is in doubt. The offsets count bytes from 0 at the title's start, and END is just past the phrase.
- **review** is empty if there's a total, and is otherwise one of these reasons.

| Reason | Example |
|-|-|
| no_quantity | `Blender, model 500` |
| conflicting_sizes | `500g 1kg` |
| conflicting_counts | `6 pack, 12 pack` |
| unclear_counts | `2 pack, 100 count` may be 100 or 200. |
| each_or_total | `80 tea bags 250g` may give the weight of one or of all. |
| bundle | `Gel 200ml with 2 sachets` |
| loose_number | `12 Cola 330ml` has a number that may be part of the quantity. |
| unclear_number | `1.000 g` |
| not_whole | `0.0000000000001 g` |
| too_large | `10000 kg` is past the limit of about 9,223 kg or liters. |
| not_utf8, no_title | The title is in another encoding, or its line has too few tabs. |

NOTES.md has the rules for reading a title, src/words.stet has the table of known words, and AGENTS.md has a map of the code.

### Drinks
Ounces are a weight, unless the title also has a volume. For a feed of drinks, `--drinks` reads them as US fluid ounces, with two exceptions. They stay a weight just after "wt" or "weight", and in a title that has a weight in another unit, such as `12 oz (340 g)`.

### Unit prices
With `--prices`, a price and a tab come just before each title, and each row gains a unit price, the basis that it's per, and a note.

    printf '3 for 10.00\tRice 500g\n$6\tTea 80 bags 250g (Pack of 2)\n' | tmp/pack-sizes --prices --per 100g | cut -f 4,5,7-

```
readable	review	unit_price	per	price_note
500 g		0.6667	100g	
	each_or_total	0.0375	ct	160 ct
```

A price is above zero, and has one to nine digits, with up to two decimals after a point or comma. It may start with `$`, `£` or `€`, which is ignored, and may be an offer for 2 to 99 packages, as above. The unit price is rounded once, to four decimals, with an exact half going up.

Prices are per `kg`, `l` or `ct`, and `--per 100g,floz,100ct` replaces any of those, with at most one basis of each kind. A basis is an optional number from 1 to 1000, with no leading zero, touching `g`, `kg`, `oz`, `lb`, `ml`, `l`, `floz`, `pint`, `qt`, `gal` or `ct`. That `oz` is always a weight.

A title in `each_or_total` stays in review, but is priced by its number of items, which the note gives, unless another reason for review fits it too. With no unit price, `per` is empty, and the note is the first of these that applies. None changes the exit code.
- `no_total` means that the title has nothing to price by.
- `bad_price` means that the price isn't written as above.
- `out_of_range` means that the rounded unit price is zero, or is 1,000,000,000 or more.

## Limits
The rules are heuristics, tried on made-up titles and not on a real catalog. Each title below gets a wrong answer, nearly always with no review. The kinds that seem likeliest come first.

### A size that isn't the contents is read as the contents
- A capacity or a body weight is read. `Storage box 32L` gives 32000 ml, and `Pampers Size 6, 13kg+, 120 Nappies` gives 13000 g.
- A capacity can also be too large once it's multiplied. `Trash Bags 13 Gallon, 200 count` gives `too_large` and not `each_or_total`, so it loses its price by count.
- Milligrams are a dose only beside a known word for pieces. `Vitamin C 1000mg` gives 1 g.
- Nutrition facts and rates are known in only a few forms. `Bar 20g Pea Protein` gives 20 g, `Creatine 5g per serving, 60 servings` gives 5 g, and `Pump 10 L/mins` gives 10000 ml. A rate per day or per 100 g is read as a size too, and so is the start of a range of rates.
- A code can look like a size. `Nikon 50mm f/1.8G` gives 1.8 g, `2 L'Oreal Mascaras` gives 2000 ml, and `Pump Model Name: 500L` gives 500000 ml.

### A count is missed
- It's beside a word that the table lacks. `Ketchup 200 Portions 10ml` gives 10 ml, `Cola 330ml 6er Pack` gives 330 ml, and `Wipes 80 ct, trays of 2` gives 80 ct.
- It's worded in an unknown way. `Cola 330ml Qty - 24` gives 330 ml, as do `Pack Size: 24`, `24 in a case` and `1 dozen` in its place. `Wipes 2 case of 80 ct` gives 80 ct, and `Vitamin C 60 tablets + 30 extra free` gives 60 ct.
- It's in shorthand, with no size beside it. `Tea Bags 80s (Pack of 6)` gives 6 ct.
- It's a word, away from a pack word or before a name. `Six Diet Cokes 150ml` gives 150 ml, and `Cola 330ml, 2 cases of twelve assorted` gives 660 ml.
- It equals another count, and is taken for a repeat. `Batteries 4 Count (Pack of 4)` gives 4 ct. That happens even if a `*` multiplies it across a bracket, or if a "per" is a few words off. `Gel (6 x 50ml) * 6 pack` gives 300 ml, and `10 boxes, 10 ct face masks per box` gives 10 ct.
- It's taken for a dimension or part of a code. `6 x 12 Year Whisky 70cl` gives 700 ml, `IPA-12 cans 330ml` gives 330 ml, and `Cola 330ml 65px24` gives 330 ml.
- It's taken for watts. `80 ct, pack of 2 w/o aloe` gives 80 ct, and `80 ct x 2 w/ aloe` gives 80 ct.
- It has an unusual character beside it. `Cola 24 &times; 330ml` gives 330 ml. A Cyrillic х, the emoji ✖️, an invisible direction mark or a non-breaking hyphen in "Twin‑Pack" hides a count too.

### The package's size is taken for one item's, or the reverse
- A size beside containers is multiplied, though it may be the box's. `Hot Chocolate 250g box of 10 sachets` gives 2500 g, and `Oatmeal 10 Packets, Net Wt 15.1 oz` gives about 4281 g.
- A total is known in only a few wordings. `Beans 4 tins, Total Weight (Net): 1600g` gives 6400 g, as does "totalling 1600g". `Beans Case of 12, 4.8kg per case` gives 57600 g.
- A plural container, an "each" or an x is taken to be about the pieces. `80 count 250g boxes` gives 20000 g, `Tea 80 bags, 250g each box` gives 20000 g, and `Tea 6 x 250g x 80 bags` gives 120000 g.
- A brand can pass for a total. `Colgate Total Net Wt 6 oz, 2 pack` gives about 170 g, which is one tube.

### Ounces are of the wrong kind
- The program doesn't know which products are drinks. `Cola 12 oz` gives about 340 g, while with `--drinks`, even `Cocoa 12 oz net wt.` gets a volume.
- Any other weight turns `--drinks` off. `Cola 12 oz cans (Pack of 24), Shipping Weight 18 lb` gives about 8165 g.

### A number that isn't a count is multiplied in
- It's what the product makes, holds or needs. `Concentrate 500ml, Makes 12 Bottles` gives 6000 ml, and `Torch Pack of 4 (requires 2 AA Batteries)` gives 8 ct.
- It's a dimension, a grade or a strength. `Poly Mailers 10x13 Bags, Pack of 100` gives 13000 ct, `Motor Oil 0W-20 Bottles 1 qt` gives about 18927 ml, and `2X Concentrated Detergent 50 fl oz` gives about 2957 ml.
- It's part of a name, a size number or watts. `Kronenbourg 1664 Cans 440ml` gives 732160 ml, `Size: 4 x 120 diapers` gives 480 ct, and `Bulbs, pack of 60 W/ E27` gives 60 ct.

### Two products are taken for one
- One's count multiplies the other, or passes for a repeat. `Gin 70cl with Tonic 2 cans` gives 1400 ml, and `Forks 12 pcs, Spoons 12 pcs, Knives 12 pcs` gives 12 ct.
- Equal sizes pass for one if their units differ, or if the names are in the table. `Shampoo 250ml, Conditioner 25cl` gives 250 ml, and `Tea 250g, Coffee 250g` gives 250 g.
- The larger size passes for the total. `Shampoo 500ml (Set of 2), Conditioner 250ml` gives 500 ml.

### A size is misread or left out
- "pt" isn't a unit. `Milk 1 qt 1 pt` gives about 946 ml, without the pint.
- Small contents can look like a nutrition fact. `30g Whey Protein, 12 sachets` gives 12 ct.
- A count is added to a fraction. `Burgers 4 1/4 lb` gives about 1928 g.
- A point after a letter can be lost. `Cocoa Net Wt.75 oz` gives about 2126 g, and `Cola.750l` gives 750000 ml.

### The input isn't laid out as expected
- Any further columns are part of the title, so `In stock: 40 cans` after a tab multiplies its size.
- Only the first byte-order mark is dropped. If two priced files that each have one are joined, the second's first line gets `bad_price`.
- A lone CR doesn't end a line, so a file with such endings gets one row.

## What's proved, and what's only tested
In short, the arithmetic is proved, and so are the main rules that combine a title's counts and sizes. Finding those in the title is only tested, so a total can be wrong, as above, although every proof holds. The proofs are about calls that return, and indexes and other arithmetic are checked at run time.

**Numbers.** These are proved, given where a number is and what the words beside it mean.
- It's read as exactly what's written, by the quick reader too. An unclear one, as src/numerals.stet defines that, is refused, and a clear one of up to 18 digits never is.
- Converting it to the smallest unit is exact, and is refused just when the answer isn't whole or doesn't fit.
- The count in `2 x 6 x 330ml` is exactly the product of its factors.
- `--drinks` changes no unit but ounces.

**Totals.** These are proved, given the counts and sizes that were found, and whether each size is marked as one item's or the total.
- An outer pack, such as `Pack of 4`, multiplies the count inside it, unless the two are equal. Separate counts are multiplied in no other way, and one that's marked as the total is never contradicted.
- Counts that are all equal are counted once. But equal counts above one give no total if either was found to be per pack.
- Two different counts of one kind give no total. Nor do different counts of containers and of pieces, if both are above one.
- No count or size is changed or left out, except that milligrams beside pieces are a dose, and ounces beside a volume are fluid.
- A weight or volume is exactly one of the sizes, alone or times the number of items. Every other size, alone or times the items, is of that kind and within 3% of it.
- A size that's marked as one item's is multiplied, and one that's marked as the total isn't. A total before an outer pack above one needs another size to bear it out, though for `pack of 2 tubes` that's only tested.
- A title's only size isn't multiplied if a "total" may belong to it, or in `80 bags 250g` and `80 bags, 1 x 250g`, where the pieces outnumber any containers. A multipack, such as `4 pack`, gets a weight only if a size is marked or both weights are stated.
- The shortcuts for up to two phrases give what the general rule does.

That a title does get a total is proved in only two cases: sizes that all agree, with no count, and one count of containers with one size, as in `4 tins 400g`. Both leave out a bundle, ounces that don't convert exactly to fluid ones, and a title with a second reading, as `6 x 330ml (Pack of 6)` may be 6 cans or 36. The second also leaves out a product that doesn't fit, a size beside "total", and a multipack's unmarked weight.

**Unit prices.** These are proved, given the price, the basis, and the title's total or count.
- A unit price is the exact quotient, rounded once, and can't overflow. There's one just when none of the three notes applies.
- A total is priced on the basis of its own kind. A title in review is priced only by count, and only in `each_or_total`, by the number that its counts give.

**Everything else is only tested.** That covers reading prices and bases, finding numerals, words, marks, bundles and second readings, passing what's found to the proved rules, the units' values and the output. It also covers which ounces `--drinks` changes, which of two agreeing sizes is used, and that metric sizes beside a count have to be equal.
- The fast scan and its shortcuts are compared with a plain scan, which reads a byte at a time. The two share the reading rules, so those are checked against answers written by hand, and titles written from known packages.
- Priced rows are compared with a slow model, and the built program is checked against exact fractions on millions of lines.
- Generated titles check that no title affects another's row, that spans are whole characters, that a count in words gives what its digits do, and that labeled model numbers and nutrition facts change no total.
