# Reviews

## 2027-01-09, at 19686cd

A cell is (column, row), and a pixel is (x, y) in a window of 1440 by 810, at the opening zoom. Each bug was seen in Chromium, with the valley paused as it opens, and checked against a screenshot.

### Bugs

1. **A click on a grown pear's top blossom misses it, and plants a sapling or works on another tree.** The ticket and README.md say that a click anywhere on the tree counts. There's no undo.
   - In valley 1, use Peach at pixel (833, 390), on the top blossom of the pear at (60, 20). It should become a peach, as in the ticket's first case. It stays a pear, a peach sapling is planted beyond the hedge at (60, 16), and there are 66 trees and 7 saplings.
   - In valley 2, use Apple at pixel (470, 521), on the top blossom of the pear at (33, 35). That pear should be grafted, but the one behind it at (33, 29) is. Remove at that pixel digs up the one at (33, 29) too, and a grown tree is lost.
   - In valley 1, at pixel (755, 398), at the top of the pear at (54, 20), Peach says "There isn't room here.", and Remove says "There's no fruit tree or fan here."
2. **A click on bare ground above a sapling grafts the sapling, where it should plant.** The ticket says that anywhere but on a tree, these tools plant as before. In valley 1, plant a peach at (76, 24), which is pixel (1063, 458). Then use Apple on the open grass at (76, 20), which is pixel (1063, 405), and about twice as far above the sapling's foot as its top is. An apple should be planted there. Nothing is, the peach becomes an apple, and a sapling is spent that digging it up doesn't give back.

### For the owner to decide

- **Should a graft to a taller variety ever be refused for frost?** This is README.md's open question, and it gets in the way of rescuing a tree. The ticket's fourth case, Pear on the peach at (75, 11), is refused from 16.1 s, three seconds after the page opens, with 87% alive. It says "Graft it early next spring", but the same graft is allowed again at 21.8 s, with 56% alive, refused at 28.1 s, and allowed from 29.5 s on. At 40 s, frost refuses 43 of the 130 grafts, to any variety, that valley 1's trees could take.
- **Should a late sapling be able to dodge the frost by way of a hedge?** A hedge's cell records only the air on top of it, however deep the fog is all round. At valley 1's opening, lay hedges at (75, 8), (42, 10), (36, 11), (79, 11), (33, 14), (69, 14), (57, 16) and (11, 17). A second before first light, cut each and plant a peach there. They keep 82 to 94% of their blossom, and the morning has 620 baskets. Planted at the opening they keep 33 to 59%, for 588, and planted late with no hedge they're dormant, for 562. That keeps to the letter of the rule, but is much the trick that it was made to stop.
- **Should a tab that's only left running overwrite another's work?** Open two tabs, and leave the first running. In the second, pause and graft, wait five seconds, and reload. The graft is gone, with no warning. README.md gives this limit.
- **Should a save that can't be read be kept?** With its last byte cut off, valley 1 opens afresh and the page says so. The save is overwritten within five seconds, with nothing touched, so the orchard can't be recovered. README.md gives this limit too.
- **Should a sapling that the frost killed outright be given back a spring later?** README.md says that one which the frost has touched is lost if it's dug up. Plant a peach at (57, 40) at the opening, and it loses all its blossom. Dig it up as the second spring begins, and the saplings go from 14 to 15.

### Also tried, with no bug found

- 1,200 random uses of the tools, in four valleys and into their third springs. After each, the ledger balanced, and the save reopened the same.
- Laying out the first 300 valleys, and saving and reopening each. All have at least 52 trees.
- The keys for pausing, the tools, the help and a new valley, some with a dialog open, and resizing the window.

One trial stalled at a step for nine minutes, with the processor mostly idle, while others ran beside it. The same opening steps ran normally alone, so it isn't counted as a bug. Nothing was tried on a real GPU or in another browser.
