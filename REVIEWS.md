# Reviews

## 2027-01-07, at d9c7de7
I ran the built program on about 500 titles written by hand, with and without `--drinks`, and some with prices. I also tried wrong options, UTF-16, a full disk, output appended to the input, ten million priced lines, and 700 repetitive titles of 400 KB. Two million random titles kept their rows when reordered, or given ids, prices or CR LF, and `--drinks` changed none that had no ounces. I found no panic, slow input, bad span or wrong arithmetic. The bugs are all in how titles are read, and the first five give a wrong total with no review.

### Bugs, worst first
**1. Equal counts are taken for a repeat, though "per" or "each" says that they multiply.** NOTES.md sends equal counts that the title multiplies to `unclear_counts`, and `10 boxes, 12 per box` does go there. With `--prices`, the first title's unit price is ten times too high.

| Title | Right | Got |
|-|-|-|
| `Masks 10 boxes, 10 per box` | 100 ct, or review | 10 ct |
| `Masks 10/box, 10 boxes/case` | 100 ct, or review | 10 ct |
| `Gum 12 packs, 12 pieces each` | 144 ct, or review | 12 ct |
| `Cola 330ml, 6 packs, 6 cans per pack` | 11880 ml, or review | 1980 ml |

**2. What a product makes or holds multiplies its size.** Those bottles and cans aren't in the package. A size in the same place is passed over, so `Syrup 440ml makes 9 L` rightly gives 440 ml.

| Title | Right | Got |
|-|-|-|
| `Concentrate 500ml, Makes 12 Bottles` | 500 ml, or review | 6000 ml |
| `Syrup 440ml, up to 27 cans` | 440 ml, or review | 11880 ml |
| `Cooler 20L holds 24 cans` | 20000 ml, as a capacity, or review | 480000 ml |

**3. `x 24` is dropped after a price in pence, calories, watts or a name such as 7UP.** NOTES.md has a lone `x2` as an outer pack, and has prices and watts passed over. `Cola 330ml Cherry x 24` gives 7920 ml, and `Cola 330ml PM £1.25 x 24` goes to review.

| Title | Right | Got |
|-|-|-|
| `Cola 330ml 65p x 24` | 7920 ml, or review | 330 ml |
| `Cola 330ml 139kcal x 24` | 7920 ml, or review | 330 ml |
| `Cola 330ml 7UP x 24` | 7920 ml, or review | 330 ml |
| `Bulb 60W x 4 (Pack of 2)` | 8 ct, or review | 2 ct |

**4. A product's size number, stage or vintage is multiplied in, if an x follows it.** It names the product, and SPEC.md has such numbers kept apart from counts. `Pampers Size 4, 120 diapers` gives 120. `Travel Size 6 x 100ml` does have a count, so review would be fair.

| Title | Right | Got |
|-|-|-|
| `Pampers Size 4 x 120 diapers` | 120 ct, or review | 480 ct |
| `Aptamil Stage 3 x 6 tins 800g` | 4800 g, or review | 14400 g |
| `Rioja 2019 x 6 bottles 75cl` | 4500 ml, or review | 9085500 ml |

**5. A plainly stated count is passed over for how it's written.** NOTES.md sends a number that stands where a count might to review.

| Title | Right | Got | Compare |
|-|-|-|-|
| `Cola 330ml Qty - 24`, or `Qty=24` | 7920 ml, or review | 330 ml | `Qty: 24` gives 7920 ml |
| `Cola 330ml Pack Size: 24` | 7920 ml, or review | 330 ml | `Pack: 24` goes to review |
| `Cola 330ml, 1 dozen` | 3960 ml, or review | 330 ml | `2 dozen` goes to review |
| `Wipes 2 case of 80 ct` | 160 ct, or review | 80 ct | `2 cases of` gives 160, and `2 trays of` goes to review |
| `Cola 330ml Twin‑Pack`, with a non-breaking hyphen (U+2011) | 660 ml, or review | 330 ml | `2‑Pack` goes to review |

**6. Some titles that belong in `each_or_total` go to `too_large`, and lose their price by count.** With `--prices`, `19.99`, a tab and `Trash Bags 13 Gallon, 200 count` should be `each_or_total`, at 0.1000 per ct. NOTES.md says so of an unmarked size beside pieces, and the title states no total that's too large. It got `too_large` and `no_total`, though `180 count` is priced. So did `Contractor Bags 55 Gallon, 50 count`.

### Known gaps, for the owner to decide
Each follows a rule or a limit in README.md or NOTES.md, but gives a wrong total with no review. Every example under README.md's "When a total can still be wrong" still gives what's written there. These are the ones that a real feed seems likeliest to have.

| Gap | Title | Got |
|-|-|-|
| A number before a word outside the table is passed over | `Water 4 Jugs 1 Gallon`, `Ketchup 200 Portions 10ml` | one jug, 10 ml |
| The table has "tray", "bundle", "lot" and "multipack", but not their plurals | `Wipes 80 ct, trays of 2`. Beside a size it goes to review | 80 ct |
| Shorthand counts go to review only beside a size | `Wipes 80 ct, 12cs`, `Tea Bags 80s (Pack of 6)` | 80 ct, 6 ct |
| A count in words is read in few places | `Cola 330ml four 6-packs`, `Cola 330ml x six`, `Cola 330ml two dozen` | 1980, 330 and 330 ml |
| After a plural, it isn't read if a word follows | `Cola 330ml, 2 cases of twelve assorted`. With `12` it's 7920 ml | 660 ml |
| A number in a name is a count before a pack word | `Kronenbourg 1664 Cans 440ml` | 732160 ml |
| An equal outer pack is a repeat | `Batteries 4 Count (Pack of 4)` | 4 ct |
| A plural container is what "count" counts | `Granola Bars 7.4 oz boxes, 6 ct` | about 1259 g |
| Milligrams are a dose only beside pieces | `Vitamin C 1000mg (Pack of 2)`, `Vitamin C 1000mg 100 Lozenges` | 2 g, 1 g |
| An amount per serving isn't a rate | `Creatine 5g per serving, 60 servings` | 5 g |
| A capacity, or a baby's weight, is contents | `Paper Cups 12 fl oz, 50 pack`, `Pampers Size 6, 13kg+, 120 Nappies` | about 17.7 liters, 13 kg |
| A point after "wt" ends the word | `Cocoa Net Wt.75 oz`, which may be 0.75 oz | 75 oz |
| `--drinks` heeds "wt" only just before the ounces | `Cocoa 12 oz net wt.`, `Cocoa Net Wt 6 x 12 oz` | volumes |
