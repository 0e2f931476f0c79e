# Reviews

Of the bugs below, two are still open: the first review's bug 2 ("nothing can secure"), and the second's bug 4 (Hebrew and Arabic names). The other four are mended. The owner has answered question 1 with a no, and settled the rest as the page stands.

## 2027-01-09, at fb5e8be

Every pack below is in the 7.5 t box truck, and was tried on the built page in Chromium. Sizes are along × across × up, in cm, and a place is (from the nose, from the left wall). Cases are upright and 100 kg unless it says otherwise.

### Bugs

**1. A stacked case can hang in the air, and the page then says "Ready to drive" though the strap misses it.**

- *Input.* Stand Sub 1 and Sub 2 (60×120×61) side by side at the nose, with Top 1 and Top 2 (60×120×30) on them. Strap slot 2 on the low and middle rails. That's rightly ready, since the tops reach 91 cm. Now edit each sub's height to 59.
- *Right answer.* Not ready, with both tops free to roll. They now reach 89 cm, so the strap at 90 cm passes over them, and nothing is behind them. SPEC.md counts a case as secured only when something stops it. README.md's 2 cm lets a case bear on a lower lid too, but here no lid is level with the tops.
- *What it did.* It kept the tops at 61 cm, 2 cm above their only lids, even after a reload. It said "Ready to drive", gave no caution, and called "Strap slot 2, middle rail. Behind Top 1 and Top 2." Choose Stack on, Sub 1 for Top 1, which is already there, and the same load becomes "Not ready to drive".
- *It breaks the ticket too.* The words of "Top ×2" put the tops at 59 cm, where the plan has them at 61. And like cases in one row can miss their shared call, with no edit at all. Stand Amp (60×60×70) at (0, 0), and Sub 1 and Sub 2 (60×60×68) at (0, 60) and (0, 120). Put Top 1 on Amp and Top 2 on Sub 2 (both 60×60×40), and press Roll right on Top 1. It ends on Sub 1, level with Top 2 in any real truck, so the call should be "Top ×2". The sheet calls Top 2 and then Top 1, until Top 1 is stacked on Sub 1 again.

**2. "Strap it for me" can say that nothing can secure a case, when something can.** This is minor, since the truck isn't ready either way.

- *Input.* Amps (60×184×100) at (0, 0), Subs (60×240×100) at (100, 0) and Mics (25×54×20) at (70, 190), with no straps or braces. Press Strap it for me.
- *Right answer.* It may miss a way to hold Subs, but shouldn't say that there's none. A middle strap at slot 5, with braces on the back and right side of Amps, leaves only Mics loose.
- *What it did.* It left Subs with "Can roll back", and said "No strap or brace can secure Mics and Subs."

### For the owner to decide

These are gaps that README.md names, or that follow from its decisions. In the first four, the page says "Ready to drive" and gives no warning of the risk.

1. **Should "Pack it for me" put a heavy case on a light one?** Given Motors (80×60×70, 500 kg), needed first, and ten Drapes (120×120×140, 20 kg), it puts Motors on top of a Drape, 140 cm up. Only the marks "floor only" and "nothing on top" forbid that. By hand, 500 kg on a 5 kg case passes too.
2. **Should a tall case need a high strap?** A 300 kg tower (30×30×220) at (0, 107) is secured by one low strap at slot 1, 25 cm off the floor.
3. **How much of a case must a strap catch?** One centimeter is enough. A 500 kg rack (60×60×91) at (0, 92) is secured by a middle strap at slot 2, with 92 cm free on each side. Two cases have to meet on 10 cm.
4. **Should the load balance from side to side?** Eight 250 kg racks (60×60×100), strapped in a line along the left wall, pass with nothing on the right.
5. **May "Strap it for me" loosen a case that was secured?** Take Amps and Subs from bug 2, with that strap and those braces. Add Rack (30×54×100) at (51, 190), and make Mics 10×54×20 at (88, 190). The button secures Rack and leaves Subs loose, and says that nothing can secure Subs. It didn't happen in 30,000 random packs.
6. **May "Pack it for me" replace a ready pack with an overloaded one?** Sixteen 150 kg racks (60×60×100), four across from 180 cm back, are ready with middle straps at slots 6 and 14. The button moves them forward, and puts the front axle 337 kg over. The checks say so, and Undo brings the pack back.
7. **Is a model number a case's number?** If all else is the same, "MAC 700" and "MAC 2000" are called as "MAC ×2". Copies that are added later, "MAC 700 1" and "MAC 700 2", get a call of their own, without "MAC 700".
8. **Could a shared call wait for its last case?** With Top 1 on a case 60 cm long and Top 2 on one 80 cm long, all at the nose, the calls are base, Top 1, base, Top 2. The tops could share a call after both bases, but the ticket puts it where the first is called. A brace between two like cases parts them too.

### What else was tried, and held

- 450 packs on the page: 150 lists of cases packed by the button, then moved and braced at random, and then strapped. A separate model agreed on the loose cases and the rear axle. Each case was called once and in a possible order, and its words gave its place.
- 30,000 random packs with like cases, straps and braces, through the rules. Strap it for me secured all that it promises to, and a second press changed nothing. No shared call overtook the end that a brace bears on.
- 200 cases in a 13.6 m trailer with slots every 10 cm. Packing took 2.3 s, and the other steps under half a second each.
- Printing from the Pack screen, a four-page sheet, and a call shared by 12 cases.
- Files that were empty, cut short, doubled or began with a byte order mark. Full storage, two tabs, and changing the truck and undoing it.
- Odd numbers in the forms, a click with a shaky hand, and keys while a dialog or a menu is open. Delete and Backspace still unload the selected case from behind an open menu.

## 2027-01-09, at 8c65fc9

A second look at the same code, where the review above didn't go. Its bugs are still open. The truck, the units and the way of trying each pack are as above.

### Bugs

**1. A strap that can't touch a case still grips it, and the page says "Ready to drive".**

- *Input.* Stand Rack 1 and Rack 2 (65×40×120) at (0, 0) and (0, 204), and Amp (60×60×120) at (0, 92). Strap slot 2 on the middle rail.
- *Right answer.* Not ready, with Amp free to roll left or right. The strap is tight across the racks' backs, 65 cm from the nose, and Amp ends at 60. So nothing touches Amp's back or sides, and it has 52 cm free on each side. SPEC.md counts a case as secured only when something stops it. README.md's rule allows this, since Amp reaches back to the slots. But the owner asked for that rule to mend "A strap grips a case that it can't touch", which was about the same 5 cm gap (TICKET.md at 11831c4).
- *What it did.* It said "Ready to drive", gave no caution, and called the strap "Behind Amp, Rack 1 and Rack 2." Strap it for me does the same on the low rail, and adds no brace. Pack it for me builds such a row by itself, from Amp and two racks of 65×65×120.

**2. "Stack on" says that there's no room on a lid that's half empty.**

- *Input.* Stand Trunk (120×60×60) at (0, 0). Leave Mics and Cables (both 60×60×40) on the dock, with Mics marked "nothing on top". Stack Mics on Trunk. Then select Cables, and press Stack on.
- *Right answer.* It offers Trunk, since the back half of its lid is free and is just Cables' size.
- *What it did.* It said "No lid has room for it". Dragging Cables there works, and the menu says the same even while Cables stands there. Without the mark, it offers Mics but not Trunk. It also misses the 120 cm that's free in the middle of a 60×240 lid, with a case at each end.

**3. The sheet can call a brace that goes through solid cases.** This needs a case that's 18 cm or less in height or width.

- *Input.* Every case is 60 along and 240 across, against the left wall. Sub (70 high) is at the nose, with Top (70) on it. Trunk (62) is 60 cm from the nose, with Keys (15) on it. Rack (120) is 120 cm from the nose. Press Strap it for me.
- *Right answer.* No brace on the front of Keys. All of that face is hard against Sub and Top, so there's no gap to fill. README.md's rule passes over both, since Keys meets them on 8 and 7 cm, but no crew can follow the call.
- *What it did.* It added a brace, drew it through the stack, and said "Ready to drive". Call 6 is "60 cm brace. Between the nose and the front of Keys."

**4. A name in Hebrew or Arabic scrambles the figures in a call,** on the screen and in print.

- *Input.* Stand a case named "סאב 1" (60×120×70) at (120, 0), with Lamp (60×60×40) on it at (120, 30). Open Loading calls.
- *Right answer.* Lamp's call shows the name, and then "120 cm from the nose".
- *What it did.* From left to right, it shows "on top of 120 .1", the Hebrew word, and "cm from the nose". The case's own heading shows "100", the name, and "kg". In a shared call, the distance from the left wall is parted from its unit in the same way. The text is in the right order, so this is seen only in a picture.

### For the owner to decide

These follow from README.md's decisions, and go on from the eight above. In the first two, the page says "Ready to drive" and gives no warning of the risk.

9. **May a strap run between two stacked cases?** Stand Rack (60×120×120) at (0, 0), and Sub (150×120×90) at (0, 120) with Top (150×120×70) on it. Strap slot 2 on the middle rail, and slot 5 on the low and high rails. Rack's only strap is tightened first, and then Top is set down on it, even if Top is tipped and has no wheels to clear it. With Sub 89 or 91 cm high, Rack is loose. Strap it for me uses that line too, and Pack it for me used such a line in 1 of 670 random packs.
10. **Should balance be tested at each tier?** At the nose, stack Trunk (60×240×50), Mics (60×60×45, 20 kg), Keys (60×90×20, 15 kg) and Amp (60×40×50, 80 kg), at 0, 60, 60 and 110 cm from the left wall. Put Wardrobe (60×240×170) at (60, 0), set the longest brace to 120, and press Strap it for me. Amp's middle is 10 cm past the edge of Mics, so it would tip Keys as it's set down. It passes, since it's over Trunk.
11. **When an edit makes two cases collide, which should go to the dock?** Stand Rack 1, Dimmer and Rack 2 (60×60×100) side by side from the left wall, with a case on Dimmer. Make Rack 1 a centimeter wider. It stays, and Dimmer and the case on it go. The page says so, and Undo brings them back.

### What else was tried, and held

- 670 random packs, opened in this build and in the one from before the ticket. The checks were the same in all, and so were the words for each case that shares no call. The 237 with no like cases had just the same calls.
- 4,700 random steps by mouse and keyboard: drags in both views, turning and tipping in the hand, stacking, straps, braces, edits, and undoing while the calls play. There was no error, and no case was lost or wrongly tipped. Undo, redo and reloads gave back the same pack.
- A pack that the first version had kept in the browser, and a file that it had saved.
- A tab that was frozen, or left and reached again by Back, while another changed the pack. Neither wrote over the other's work.
- A finger drag on a phone's screen, and one that's cancelled. Reordering by keyboard with a case selected, and double clicks on buttons that vanish. A double click on Load also opens Edit case.
- Up to 200 cases of mixed sizes, more than the truck holds. Packing took under 3 s, and the other steps under half a second each.
