# Reviews

## 2027-01-09, at fb5e8be

Every pack below is in the 7.5 t box truck, and was tried on the built page in Chromium. Sizes are along × across × up, in cm, and a place is (from the nose, from the left wall). Cases are upright and 100 kg unless it says otherwise.

### Bugs

**1. A stacked case can hang in the air, and the page then says "Ready to drive" though the strap misses it.**

- *Input.* Stand Sub 1 and Sub 2 (60×120×61) side by side at the nose, with Top 1 and Top 2 (60×120×30) on them. Strap slot 2 on the low and middle rails. That's rightly ready, since the tops reach 91 cm. Now edit each sub's height to 59.
- *Right answer.* Not ready, with both tops free to roll. They now reach 89 cm, so the strap at 90 cm passes over them, and nothing is behind them. SPEC.md counts a case as secured only when something stops it. README.md's 2 cm lets a case bear on a lower lid too, but here no lid is level with the tops.
- *What it did.* It kept the tops at 61 cm, 2 cm above their only lids, even after a reload. It said "Ready to drive", gave no caution, and called "Strap slot 2, middle rail. Behind Top 1 and Top 2." Choose Stack on, Sub 1 for Top 1, which is already there, and the same load becomes "Not ready to drive".
- *It breaks the ticket too.* The words of "Top ×2" put the tops at 59 cm, where the plan has them at 61. And like cases in one row can miss their shared call, with no edit at all. Stand Amp (60×60×70) at (0, 0), and Sub 1 and Sub 2 (60×60×68) at (0, 60) and (0, 120). Put Top 1 on Amp and Top 2 on Sub 2 (both 60×60×40), and press Roll right on Top 1. It ends on Sub 1, level with Top 2 in any real truck, so the call should be "Top ×2". The sheet calls Top 2 and then Top 1, until Top 1 is stacked on Sub 1 again.

**2. "Strap it for me" can say that nothing can secure a case, when something can.** This is minor, since the truck isn't ready either way.

- *Input.* Amps (60×184×100) at (0, 0), Subs (60×240×100) at (100, 0) and Mics (25×54×20) at (70, 190), with no straps or braces. Press Strap it for me.
- *Right answer.* It may miss a way to hold Subs, but shouldn't say that there's none. A middle strap at slot 5, with braces on the back and right side of Amps, leaves only Mics loose.
- *What it did.* It left Subs with "Can roll back", and said "No strap or brace can secure Mics and Subs."

### For the owner to decide

These are gaps that README.md names, or that follow from its decisions. In the first four, the page says "Ready to drive" and gives no warning of the risk.

1. **Should "Pack it for me" put a heavy case on a light one?** Given Motors (80×60×70, 500 kg), needed first, and ten Drapes (120×120×140, 20 kg), it puts Motors on top of a Drape, 140 cm up. Only the marks "floor only" and "nothing on top" forbid that. By hand, 500 kg on a 5 kg case passes too.
2. **Should a tall case need a high strap?** A 300 kg tower (30×30×220) at (0, 107) is secured by one low strap at slot 1, 25 cm off the floor.
3. **How much of a case must a strap catch?** One centimeter is enough. A 500 kg rack (60×60×91) at (0, 92) is secured by a middle strap at slot 2, with 92 cm free on each side. Two cases have to meet on 10 cm.
4. **Should the load balance from side to side?** Eight 250 kg racks (60×60×100), strapped in a line along the left wall, pass with nothing on the right.
5. **May "Strap it for me" loosen a case that was secured?** Take Amps and Subs from bug 2, with that strap and those braces. Add Rack (30×54×100) at (51, 190), and make Mics 10×54×20 at (88, 190). The button secures Rack and leaves Subs loose, and says that nothing can secure Subs. It didn't happen in 30,000 random packs.
6. **May "Pack it for me" replace a ready pack with an overloaded one?** Sixteen 150 kg racks (60×60×100), four across from 180 cm back, are ready with middle straps at slots 6 and 14. The button moves them forward, and puts the front axle 337 kg over. The checks say so, and Undo brings the pack back.
7. **Is a model number a case's number?** If all else is the same, "MAC 700" and "MAC 2000" are called as "MAC ×2". Copies that are added later, "MAC 700 1" and "MAC 700 2", get a call of their own, without "MAC 700".
8. **Could a shared call wait for its last case?** With Top 1 on a case 60 cm long and Top 2 on one 80 cm long, all at the nose, the calls are base, Top 1, base, Top 2. The tops could share a call after both bases, but the ticket puts it where the first is called. A brace between two like cases parts them too.

### What else was tried, and held

- 450 packs on the page: 150 lists of cases packed by the button, then moved and braced at random, and then strapped. A separate model agreed on the loose cases and the rear axle. Each case was called once and in a possible order, and its words gave its place.
- 30,000 random packs with like cases, straps and braces, through the rules. Strap it for me secured all that it promises to, and a second press changed nothing. No shared call overtook the end that a brace bears on.
- 200 cases in a 13.6 m trailer with slots every 10 cm. Packing took 2.3 s, and the other steps under half a second each.
- Printing from the Pack screen, a four-page sheet, and a call shared by 12 cases.
- Files that were empty, cut short, doubled or began with a byte order mark. Full storage, two tabs, and changing the truck and undoing it.
- Odd numbers in the forms, a click with a shaky hand, and keys while a dialog or a menu is open. Delete and Backspace still unload the selected case from behind an open menu.
