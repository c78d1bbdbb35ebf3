# Reviews

## 2027-01-07, at d9c7de7
I ran the built program on about 500 titles written by hand, with and without `--drinks`, and some with prices. I also tried wrong options, UTF-16, a full disk, output appended to the input, ten million priced lines, and 700 repetitive titles of 400 KB. Two million random titles kept their rows when reordered, or given ids, prices or CR LF, and `--drinks` changed none that had no ounces. I found no panic, slow input, bad span or wrong arithmetic. The bugs are all in how titles are read, and the first five give a wrong total with no review.

### Bugs, worst first
**1. Equal counts are taken for a repeat, though "per" or "each" says that they multiply.** NOTES.md sends equal counts that the title multiplies to `unclear_counts`, and `10 boxes, 12 per box` does go there. With `--prices`, the first title's unit price is ten times too high.

| Title | Right | Got |
|-|-|-|
| `Masks 10 boxes, 10 per box` | 100 ct, or review | 10 ct |
| `Masks 10/box, 10 boxes/case` | 100 ct, or review | 10 ct |
| `Gum 12 packs, 12 pieces each` | 144 ct, or review | 12 ct |
| `Cola 330ml, 6 packs, 6 cans per pack` | 11880 ml, or review | 1980 ml |

**2. What a product makes or holds multiplies its size.** Those bottles and cans aren't in the package. A size in the same place is passed over, so `Syrup 440ml makes 9 L` rightly gives 440 ml.

| Title | Right | Got |
|-|-|-|
| `Concentrate 500ml, Makes 12 Bottles` | 500 ml, or review | 6000 ml |
| `Syrup 440ml, up to 27 cans` | 440 ml, or review | 11880 ml |
| `Cooler 20L holds 24 cans` | 20000 ml, as a capacity, or review | 480000 ml |

**3. `x 24` is dropped after a price in pence, calories, watts or a name such as 7UP.** NOTES.md has a lone `x2` as an outer pack, and has prices and watts passed over. `Cola 330ml Cherry x 24` gives 7920 ml, and `Cola 330ml PM £1.25 x 24` goes to review.

| Title | Right | Got |
|-|-|-|
| `Cola 330ml 65p x 24` | 7920 ml, or review | 330 ml |
| `Cola 330ml 139kcal x 24` | 7920 ml, or review | 330 ml |
| `Cola 330ml 7UP x 24` | 7920 ml, or review | 330 ml |
| `Bulb 60W x 4 (Pack of 2)` | 8 ct, or review | 2 ct |

**4. A product's size number, stage or vintage is multiplied in, if an x follows it.** It names the product, and SPEC.md has such numbers kept apart from counts. `Pampers Size 4, 120 diapers` gives 120. `Travel Size 6 x 100ml` does have a count, so review would be fair.

| Title | Right | Got |
|-|-|-|
| `Pampers Size 4 x 120 diapers` | 120 ct, or review | 480 ct |
| `Aptamil Stage 3 x 6 tins 800g` | 4800 g, or review | 14400 g |
| `Rioja 2019 x 6 bottles 75cl` | 4500 ml, or review | 9085500 ml |

**5. A plainly stated count is passed over for how it's written.** NOTES.md sends a number that stands where a count might to review.

| Title | Right | Got | Compare |
|-|-|-|-|
| `Cola 330ml Qty - 24`, or `Qty=24` | 7920 ml, or review | 330 ml | `Qty: 24` gives 7920 ml |
| `Cola 330ml Pack Size: 24` | 7920 ml, or review | 330 ml | `Pack: 24` goes to review |
| `Cola 330ml, 1 dozen` | 3960 ml, or review | 330 ml | `2 dozen` goes to review |
| `Wipes 2 case of 80 ct` | 160 ct, or review | 80 ct | `2 cases of` gives 160, and `2 trays of` goes to review |
| `Cola 330ml Twin‑Pack`, with a non-breaking hyphen (U+2011) | 660 ml, or review | 330 ml | `2‑Pack` goes to review |

**6. Some titles that belong in `each_or_total` go to `too_large`, and lose their price by count.** With `--prices`, `19.99`, a tab and `Trash Bags 13 Gallon, 200 count` should be `each_or_total`, at 0.1000 per ct. NOTES.md says so of an unmarked size beside pieces, and the title states no total that's too large. It got `too_large` and `no_total`, though `180 count` is priced. So did `Contractor Bags 55 Gallon, 50 count`.

### Known gaps, for the owner to decide
Each follows a rule or a limit in README.md or NOTES.md, but gives a wrong total with no review. Every example under README.md's "When a total can still be wrong" still gives what's written there. These are the ones that a real feed seems likeliest to have.

| Gap | Title | Got |
|-|-|-|
| A number before a word outside the table is passed over | `Water 4 Jugs 1 Gallon`, `Ketchup 200 Portions 10ml` | one jug, 10 ml |
| The table has "tray", "bundle", "lot" and "multipack", but not their plurals | `Wipes 80 ct, trays of 2`. Beside a size it goes to review | 80 ct |
| Shorthand counts go to review only beside a size | `Wipes 80 ct, 12cs`, `Tea Bags 80s (Pack of 6)` | 80 ct, 6 ct |
| A count in words is read in few places | `Cola 330ml four 6-packs`, `Cola 330ml x six`, `Cola 330ml two dozen` | 1980, 330 and 330 ml |
| After a plural, it isn't read if a word follows | `Cola 330ml, 2 cases of twelve assorted`. With `12` it's 7920 ml | 660 ml |
| A number in a name is a count before a pack word | `Kronenbourg 1664 Cans 440ml` | 732160 ml |
| An equal outer pack is a repeat | `Batteries 4 Count (Pack of 4)` | 4 ct |
| A plural container is what "count" counts | `Granola Bars 7.4 oz boxes, 6 ct` | about 1259 g |
| Milligrams are a dose only beside pieces | `Vitamin C 1000mg (Pack of 2)`, `Vitamin C 1000mg 100 Lozenges` | 2 g, 1 g |
| An amount per serving isn't a rate | `Creatine 5g per serving, 60 servings` | 5 g |
| A capacity, or a baby's weight, is contents | `Paper Cups 12 fl oz, 50 pack`, `Pampers Size 6, 13kg+, 120 Nappies` | about 17.7 liters, 13 kg |
| A point after "wt" ends the word | `Cocoa Net Wt.75 oz`, which may be 0.75 oz | 75 oz |
| `--drinks` heeds "wt" only just before the ounces | `Cocoa 12 oz net wt.`, `Cocoa Net Wt 6 x 12 oz` | volumes |

## 2027-01-07, a second review, at 4f44f5a
I looked where the first review didn't, with about 800 titles written by hand: names that start with a number, nutrition claims, ways to state a total, sizes in two parts, several products in a title, dimensions, and text that's been through HTML or another keyboard. I also tried joined files, extra columns, a file cut short, a link, closed streams, input that arrives a few bytes at a time, the program's own output as its input, and lines of up to 100 MB. On 4.8 million random titles, under four sets of options, the rows were the same as those of a copy with its shortcuts turned off. I found no panic, slow input or wrong arithmetic. Each bug below gives a wrong total with no review.

### Bugs, worst first
**7. `24 x` is dropped if the product's name starts with a number.** It's bug 3 with the count on the other side. `6 x Orange Juice 1L` gives 6000 ml. At 12.00, the first title is priced at 36.3636 a liter, and not 1.5152.

| Title | Right | Got |
|-|-|-|
| `24 x 7UP 330ml Cans` | 7920 ml, or review | 330 ml |
| `6 x 100% Orange Juice 1L` | 6000 ml, or review | 1000 ml |
| `12 x 70% Dark Chocolate 100g` | 1200 g, or review | 100 g |
| `6 x 2-in-1 Shampoo 250ml` | 1500 ml, or review | 250 ml |
| `6 x 48H Deodorant 150ml` | 900 ml, or review | 150 ml |

**8. A size that the title gives as the whole package's is multiplied.** NOTES.md says that "total" with a word for the weight marks the package's size, across punctuation too. `Beans 4 tins 1600g total` gives 1600 g, and `Hot Chocolate 250g box of 10 sticks` goes to review.

| Title | Right | Got |
|-|-|-|
| `Beans 4 tins, Total Weight (Net): 1600g` | 1600 g | 6400 g |
| `Beans 4 tins, 1600g net wt total` | 1600 g | 6400 g |
| `Beans 4 tins, Total Weight approx 1600g`, or `Total Size: 1600g`, or `Total Contents 1600g` | 1600 g, or review | 6400 g |
| `Beans 4 tins 1600g total 100% natural` | 1600 g, or review | 6400 g |
| `Beans Case of 12, 4.8kg per case` | 4800 g, or review | 57600 g |
| `Hot Chocolate 250g box of 10 sachets` | 250 g, or review | 2500 g |
| `Tea 80 bags, 250g each box` | 250 g, or review | 20000 g |

**9. A nutrition fact is taken for the contents, unless the nutrient is the very next word or follows "of".** NOTES.md says that `20g protein` isn't contents, and the first title gives 12 ct without its "Net". At 24.00, it's priced at 500.0000 a kilogram.

| Title | Right | Got |
|-|-|-|
| `Bar 21g Protein, 4g Net Carbs (Pack of 12)` | 12 ct, or review | 48 g |
| `Protein Bar 20g Plant Protein (Pack of 12)` | 12 ct, or review | 240 g |
| `Bar 5g Dietary Fiber (Pack of 12)` | 12 ct, or review | 60 g |
| `Bar, Protein: 20g (Pack of 12)` | 12 ct, or review | 240 g |

**10. Conflicting sizes get a total if one happens to be the other times the count.** SPEC.md sends them to review. NOTES.md lets the larger size be the total, but here it's plainly another product's, one end of a range, or part of one size. `Shampoo 500ml, Conditioner 300ml (Set of 2)` does go to review.

| Title | Right | Got |
|-|-|-|
| `Shampoo 500ml, Conditioner 250ml (Set of 2)` | review | 500 ml |
| `Coffee 500g-1kg (Pack of 2)` | review | 1000 g |
| `Ham 1 lb, 8 oz (Pack of 2)` | about 1361 g, or review | about 454 g |
| `Juice 1 qt. 8 fl. oz. (Pack of 4)` | about 4732 ml, or review | about 946 ml |

**11. A second product's count multiplies the first one, or is taken for a repeat.** README.md sends such titles to `bundle`, and `Shampoo 400ml with 2 sachets` does go there.

| Title | Right | Got |
|-|-|-|
| `Shampoo 400ml with free 2 sachets` | review | 800 ml |
| `Gin 70cl with Tonic 2 cans` | review | 1400 ml |
| `Cola 330ml x6, Fanta x4` | 3300 ml, or review | 7920 ml |
| `Forks 12 pcs, Spoons 12 pcs, Knives 12 pcs` | 36 ct, or review | 12 ct |
| `Torch Pack of 4 (requires 2 AA Batteries)` | 4 ct, or review | 8 ct |

**12. Dimensions, a car's model, an oil's grade or a strength are read as a quantity.** SPEC.md has model numbers kept apart from counts and sizes. `Poly Mailers 10x13, Pack of 100` gives 100 ct, `2014 RX 350` is passed over, and so is the `2X Concentrated` of a title that starts with a brand.

| Title | Right | Got |
|-|-|-|
| `Poly Mailers 10x13 Bags, Pack of 100` | 100 ct, or review | 13000 ct |
| `Shipping 6x6x6 Boxes (Pack of 25)` | 25 ct, or review | 5400 ct |
| `Wipers for 2014 GX460 (Pack of 2)` | 2 ct, or review | 1852880 g |
| `Honda Civic 2015 LX 2 Pack Wipers` | 2 ct, or review | 4030000 ml |
| `Motor Oil 0W-20 Bottles 1 qt` | about 946 ml, or review | about 18927 ml |
| `2X Concentrated Detergent 50 fl oz` | about 1479 ml, or review | about 2957 ml |
| `2 L'Oreal Mascaras` | 2 ct, or review | 2000 ml |

**13. More plainly stated counts are passed over,** as in bug 5.

| Title | Right | Got | Compare |
|-|-|-|-|
| `Cola 330ml, 24 in a case` | 7920 ml, or review | 330 ml | `24 per case` goes to review |
| `Vitamin C 60 tablets + 30 extra free` | 90 ct, or review | 60 ct | `+ 30 free` goes to review |
| `Cola 330ml ✖️ 24`, with the emoji (U+2716 U+FE0F) | 7920 ml, or review | 330 ml | U+2716 alone gives 7920 ml |
| `Cola 330ml, Pack of 24`, with an invisible left-to-right mark (U+200E) before the 24 | 7920 ml, or review | 330 ml | Without the mark it's 7920 ml |

### Known gaps, for the owner to decide
These follow a rule or a limit in README.md or NOTES.md, or are input that neither promises to read. The first review's gaps aren't repeated.

| Gap | Title | Got |
|-|-|-|
| A size beside packets or pouches is each one's, though it's often the box's | `Oatmeal 10 Packets, Net Wt 15.1 oz` | about 4281 g |
| Only the word "total" marks a total | `Beans 4 tins totalling 1600g`, `Beans 4 tins, 1600g combined` | 6400 g |
| An x multiplies pieces by what may be the box's weight | `Tea 6 x 250g x 80 bags` | 120000 g |
| "Tea", "coffee", "sugar" and "eggs" are in the table, so they don't make a bundle | `Tea 250g, Coffee 250g` | 250 g |
| "pt" isn't a unit | `Juice 1 pt 8 fl oz` | about 237 ml |
| A rate has only a few spellings | `Pump 10 L/mins`, `Pump 500 gallons an hour` | 10 and about 1893 liters |
| A model's label has only a few spellings | `Pump Model N° 500L`, `Pump Model Name: 500L` | 500 liters |
| HTML escapes and letters that look like an x aren't read | `Cola 24 &times; 330ml`, `Cola 24 х 330ml` with a Cyrillic х | 330 ml |
| Any further columns are part of the title | With `--ids`: an id, `Cola 330ml` and `In stock: 40 cans`, with tabs between | 13200 ml |
| Only the first byte-order mark is dropped | Two priced files that each start with one, joined by `cat` | `bad_price` for the second's first line |
| `--drinks` leaves ounces alone beside another weight | `Cola 12 oz cans (Pack of 24), Shipping Weight 18 lb` | about 8165 g |
