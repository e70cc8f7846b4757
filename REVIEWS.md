# Reviews

## 2027-01-09, at 19686cd

A cell is (column, row), and a pixel is (x, y) in a window of 1440 by 810, at the opening zoom. Each bug was seen in Chromium, with the valley paused as it opens, and checked against a screenshot.

### Bugs

1. **A click on a grown pear's top blossom misses it, and plants a sapling or works on another tree.** The ticket and README.md say that a click anywhere on the tree counts. There's no undo.
   - In valley 1, use Peach at pixel (833, 390), on the top blossom of the pear at (60, 20). It should become a peach, as in the ticket's first case. It stays a pear, a peach sapling is planted beyond the hedge at (60, 16), and there are 66 trees and 7 saplings.
   - In valley 2, use Apple at pixel (470, 521), on the top blossom of the pear at (33, 35). That pear should be grafted, but the one behind it at (33, 29) is. Remove at that pixel digs up the one at (33, 29) too, and a grown tree is lost.
   - In valley 1, at pixel (755, 398), at the top of the pear at (54, 20), Peach says "There isn't room here.", and Remove says "There's no fruit tree or fan here."
2. **A click on bare ground above a sapling grafts the sapling, where it should plant.** The ticket says that anywhere but on a tree, these tools plant as before. In valley 1, plant a peach at (76, 24), which is pixel (1063, 458). Then use Apple on the open grass at (76, 20), which is pixel (1063, 405), and about twice as far above the sapling's foot as its top is. An apple should be planted there. Nothing is, the peach becomes an apple, and a sapling is spent that digging it up doesn't give back.

### For the owner to decide

- **Should a graft to a taller variety ever be refused for frost?** This is README.md's open question, and it gets in the way of rescuing a tree. The ticket's fourth case, Pear on the peach at (75, 11), is refused from 16.1 s, three seconds after the page opens, with 87% alive. It says "Graft it early next spring", but the same graft is allowed again at 21.8 s, with 56% alive, refused at 28.1 s, and allowed from 29.5 s on. At 40 s, frost refuses 43 of the 130 grafts, to any variety, that valley 1's trees could take.
- **Should a late sapling be able to dodge the frost by way of a hedge?** A hedge's cell records only the air on top of it, however deep the fog is all round. At valley 1's opening, lay hedges at (75, 8), (42, 10), (36, 11), (79, 11), (33, 14), (69, 14), (57, 16) and (11, 17). A second before first light, cut each and plant a peach there. They keep 82 to 94% of their blossom, and the morning has 620 baskets. Planted at the opening they keep 33 to 59%, for 588, and planted late with no hedge they're dormant, for 562. That keeps to the letter of the rule, but is much the trick that it was made to stop.
- **Should a tab that's only left running overwrite another's work?** Open two tabs, and leave the first running. In the second, pause and graft, wait five seconds, and reload. The graft is gone, with no warning. README.md gives this limit.
- **Should a save that can't be read be kept?** With its last byte cut off, valley 1 opens afresh and the page says so. The save is overwritten within five seconds, with nothing touched, so the orchard can't be recovered. README.md gives this limit too.
- **Should a sapling that the frost killed outright be given back a spring later?** README.md says that one which the frost has touched is lost if it's dug up. Plant a peach at (57, 40) at the opening, and it loses all its blossom. Dig it up as the second spring begins, and the saplings go from 14 to 15.

### Also tried, with no bug found

- 1,200 random uses of the tools, in four valleys and into their third springs. After each, the ledger balanced, and the save reopened the same.
- Laying out the first 300 valleys, and saving and reopening each. All have at least 52 trees.
- The keys for pausing, the tools, the help and a new valley, some with a dialog open, and resizing the window.

One trial stalled at a step for nine minutes, with the processor mostly idle, while others ran beside it. The same opening steps ran normally alone, so it isn't counted as a bug. Nothing was tried on a real GPU or in another browser.

## 2027-01-09, a second review, at 7102f4b

This looked where the first didn't: at touch, drags, fans, the keyboard's focus, other screen sizes and a lost GPU. Each finding was seen in Chromium, in valley 1, paused as it opens. A pixel is (x, y) in a window of 1440 by 810 unless another size is given. Touch was emulated. The first review's two bugs are still open.

### Bugs

1. **Remove on a fan's blade digs up the tree behind it.** Place a fan at pixel (1035, 380), which is cell (74, 18). Use Remove at (1051, 318), on the lower right blade, which is drawn in front of a peach. The hint says "Click a fan or a fruit tree", so the fan should go. It stays, and the grown peach at (75, 11) is lost for good.
   - With no tree behind, the click misses. For a fan placed at (1200, 400), Remove on its blade at (1221, 332) says "There's no fruit tree or fan here."
2. **A swipe to look around that starts on a tree can cut down a whole hedge.** On a touch screen of 390 by 800, keep Cut gap, which the page opens with. Swipe left from (270, 458), on the blossom of the pear at (60, 20), to (40, 458). The view should move, since the help says "drag to look around", the finger began on a tree, and the hint speaks only of clicking a hedge. The view stays still, and 33 cells of grown hedge are cut, from (62, 18) to (32, 16). That's saved at once, and new hedge gives no shelter until next spring.
   - With a mouse, a drag from (838, 405), where the side view shows the pear at (60, 20), to (500, 500) cuts 18 cells from two hedges.
3. **On a phone that's held sideways, Help and New valley are off the screen.** Open the page on a touch screen of 844 by 390. The ticket for the wind says that everything fits on a phone. The toolbar runs out to x = 950, so those two buttons can't be seen or tapped, Hurry is cut off, and a swipe doesn't scroll it. It's the same at 852 by 393, and on an upright tablet of 834 by 1194. At 915 by 412 and 932 by 430, some or most of Help is cut off. At 320 by 568, the last five buttons are half below the screen.
4. **With any tool but Cut gap, pointing at a hedge gives the side view of the ground behind it.** README.md says to point at anything to see it from the side. At (700, 422), in the middle of a hedge, Cut gap gives "A hedge, with 0.00 m of cold air on top". The other six give "Mown grass, under 1.02 m of cold air". Drag a new hedge from (1150, 420) to (1290, 420), and point at it at (1220, 408). It should say that it's a young hedge, and says "Long grass".
5. **The arrow keys, Enter and `+` don't work on the valley as the page opens, or after a button is clicked.** README.md and the help say that they move the tool, use it and zoom. Click Fan, and press Left, Left and Enter. A fan should be placed, but nothing happens, and `+` doesn't zoom, though `p` and the tools' numbers work from anywhere. Close the help by its button and try the keys that it has just described, and Enter opens it again. They work after tabbing to the picture, which nothing mentions, or after a click on it, which uses the tool.
6. **After a zoom by key, the side view and the ring show one tree, and a click works on another.** Press Tab and `7`, rest the mouse at (965, 590), press `+`, and click without moving. The side view should describe the tree that will be dug up. It still gives the peach at (69, 35), and the pear at (60, 26), now under the pointer, is dug up.

### For the owner to decide

- **How should a finger look at a tree without working on the valley?** A tap or a long press always uses the tool. At 390 by 800, with Cut gap, either one at (270, 458) shows the pear's side view and cuts three cells of the hedge behind it.
- **Should a tap on a panel reach the valley behind it?** The style sheet means it to, but on a phone the panels hide trees. At 844 by 390, Remove on the ledger at (640, 70) digs up the peach at (78, 8), and on the side view at (712, 215), the pear at (87, 29).
- **Should the tools work while the page says "This page needs WebGPU."?** With Remove in hand, I took the GPU away. The panels went and the picture froze, but a click at (965, 590) still dug up the peach at (69, 35), and that was saved.
- **Should Lay hedge on a standing hedge lay a second one behind it?** Laying over a hedge is free only at its foot. A drag along its middle, from (640, 422) to (720, 422), spends seven lengths on row 17.

### Also tried, with no bug found

- Drags that end on the toolbar, that are cancelled, or that meet a dialog or the right button, and a pinch with Lay hedge in hand.
- Four springs, hurried, with the tint on. The harvests were the wind ticket's 562, 483, 378 and 440, and the page's heap stayed near 6 MB.
- Damming the mouth through three springs in four valleys, by the rules alone. The sun cleared every liter, and the hardest night formed under half of what a save allows.
- A browser that denies all storage, a valley with no trees or saplings, working on the last row by the keys, and Enter at "Move to a new valley?", which cancels.

This was a development build, with its frames stepped by hand. Nothing was tried on a real phone, on a real GPU or in another browser.
