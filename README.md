# Tour Truck Pack

A page on which a crew chief plans how the band's road cases go in the truck, and prints the loading calls. It has no server, and keeps the pack in the browser. It's written in Stet, whose pages are experimental, and has been tried only in Chromium.

    stet run --watch    # serves it at http://127.0.0.1:8080
    stet test           # runs the tests, some of them in Chromium
    stet prove          # proves the claims
    stet release        # writes the site to site/dist

## Using it

It opens on a sample that's nearly packed. **New pack** starts an empty one. That, opening the sample and opening a good file all ask first, and offer to save the present pack to a file. They don't ask if it has no cases, or is the untouched sample.

1. **Add the cases,** and choose or enter the truck. Drag a row's handle to set the order in which the next hall needs them.
2. **Drag cases into the top or side view.** Drop one on another to stack it. Select one to roll, turn or tip it, by the buttons or with the arrow keys, R and T. **Stack on** offers every case whose lid has room for it without overhanging, in any way that it may stand, and those where it can overhang near a front corner. Very rarely, it offers a lid whose only place would leave no loading order, and says so when that's chosen. A stack moves with its bottom case, and Tip passes over a pose that there's no room for.
3. **Place straps** by pressing the wall's anchor slots.
4. **Brace the gaps that are left.** A selected case has a button for each side, which says how long a brace there would be. Press it to add the brace, and again to take it off. The longest brace is set above the list of loose cases.
5. **Watch the checks.** The axle loads, the loose cases and the buried ones follow the drag.
6. **Open Loading calls** to step through the load as it's seen from the door, and to print the sheet. Like cases in one row share a call, as in "Sub ×4".

**Pack it for me** and **Strap it for me** do steps 2 to 4, by rule of thumb. The packing does best with cases of like sizes, and may miss a pack that exists. It lines up the backs of a row's cases, so that a strap grips them all. It never stacks a case that weighs more than all those that it rests on put together, and leaves it on the dock if there's no other room. By hand, you can stack as you choose.

Both buttons secure every case that a strap in every slot and a brace on every side would. They add braces only where straps can't do the job, and no strap or brace to spare, though another choice might need fewer.

Pack it for me starts afresh. Strap it for me keeps your braces, less any that end up idle. It keeps each strap that's against a case and drops the others, along with any whose only brace ends up on a strap that had to be added. That added strap stays, even if it's spare once yours has gone. Pressing it again changes nothing. Very rarely, a strap that one case needs takes over a brace that alone held another, and leaves that one loose.

The last 200 changes can be undone, until the page is reloaded or another tab changes the pack. A dialog won't save over a case, a truck or a pack that another tab has changed since it was opened. A pack can also be saved to a file.

## What the words mean here

The brief leaves these open, so they're decisions.

- A case **rests on** a lid that's level with its base or up to 2 cm lower. It needs such lids under two thirds of it.
- A stacked case always **stands on** the highest lid under it. One that's 1 or 2 cm above that lid comes down on to it, with all that it carries, after any change and when a pack is opened. A case that's rolled keeps its height until it stops, and comes down then.
- A case **blocks** one that's nearer the nose in the same lane, unless that one can be passed over it. An arrangement with no possible loading order is refused.
- A case is **secured** if it's stopped forward, back, left and right, within 5 cm or by a brace, has no more than 15 cm of play in any of those ways, couldn't topple, and all that it rests on is secured. Two cases have to meet on 10 cm each way. The door stops nothing. A tipped case can slide, so it's held to the same rule.
- A case's **play** in one way is its gap to a wall or strap that stops it, or its gap to a secured case that stops it plus that case's play, whichever is least. A strap's sideways grip leaves none, and a brace leaves no gap. The list of loose cases gives each play of more than 15 cm, which it measures through loose cases too. If no chain of cases ends at a wall or a strap, there's no distance to give.
- A stacked case **could topple** if its middle is outside the smallest rectangle around the floor cases that carry it, directly or through others. The edge counts as inside. **This is the only test of balance.** It takes no account of weights, heights, braking or corners.
- A **strap** is on one of three rails, at 25, 90 and 150 cm. It's led from its slots to the first clear line across the truck, up to 120 cm behind them. It stops the cases that are up to 5 cm ahead of that line from going back. It **grips** only those whose backs are exactly on the line, which stops them from going sideways. If it's straight, it also stops those just behind it from going forward. One with no clear line holds nothing, and is a warning on the sheet in place of a call.
- A case is **buried too deep** if more than two that are needed later have to come off first. That number can be changed. Those are the cases loaded after it that are on it or behind it, at any height, and so on from each of them. This goes by the one-by-one order, so shared calls make no difference.
- A case that's moved **takes along** any that rests on it, even one that only overhangs it.
- A strap is **against** a case if it stops that case in any way, or that case's brace bears on it and isn't idle, even if the case is loose.
- A strap **shuts out** a case that's wholly ahead of its line, unless the case can be passed over it. It's called after all such cases.
- A strap gets an earlier call to **hook it in** if a case that's called before it is at its rail's height and reaches past its slots. That call comes just before the first such case, and says to leave the strap slack along its line. The strap's own call then says to tighten it. Hooks before the same case go by slot, and then from low to high.
- A loaded case can have one **brace** on each side: front, back, left and right. It goes on facing the same way in the truck when its case is moved, turned or tipped, and goes when its case leaves the truck. It weighs nothing, carries nothing and doesn't prevent toppling. It never blocks or buries a case, or fouls a strap.
- A brace **bears on** the nearest wall, strap or case that would stop its case on that side, but for the gap, which is its length. So cases must meet on 10 cm each way, a strap ahead must be straight, and neither the door nor a strap's sideways grip counts. Of equally near things, a strap comes before a case, and then the one that's called first. For straps, that's the one that's tightened first. It's measured afresh at every change.
- A brace needs a **clear path,** 10 cm wide and 10 cm high, straight from its case's face to the wall, the strap's line or the other case's face. The whole of that square has to be on each face, and a path to a strap has to be at the strap's height, as a case does to be stopped by it. Only cases can be in its way. The path has no say in what the brace bears on, so one that's blocked doesn't turn to something else. It's drawn along its path.
- A brace is **idle** if its gap is 0 or more than the longest brace, or it has nothing to bear on or no clear path. The longest brace is part of the pack: 10 to 120 whole cm, and at first 60. An idle brace stays, drawn as a dashed stub. It holds nothing, has no call and so isn't seen from the door, and gets a caution on the sheet, which doesn't count against Ready to drive.
- Any other brace **stops** its case that way with no gap. If it bears on a case, it stops that one the opposite way too. A strap that it bears on gains no sideways grip.
- A **brace's call** gives its length and both its ends, and comes just before the later end's call, ahead of any hooks there. A wall is there from the start, and a strap once it's tightened. Several before one call go in the order of their other ends: nose, left wall, right wall, and then as called. Two braces with the same two ends are called and counted as one.
- Two cases have the **same name** if the names differ only in capitals and outer spaces. The form refuses a name that another case has. Copies are numbered, so several can be added under a name that's taken. A pack that already has such names opens with a caution on its sheet, which doesn't count against Ready to drive. To edit one of those cases, give it a new name too.
- Cases are **alike** if their sizes, weight, department and marks are the same, and so are their names, apart from capitals, outer spaces and a space and number at the end. A number is a run of the digits 0 to 9, and only the last one is left out. So "Sub" and "sub 7" are alike, but "K1" and "K2" aren't, and nor are "Sub 1" and "Sub 1 2".
- Cases are **in one row** if they're tipped and turned the same way, and are the same distance from the nose and from the floor. They needn't touch, and others may stand between them.
- Like cases in one row have a **shared call,** which comes where the first of them would be called if all were called one by one. Its heading is the leftmost's name, less its number, with the count and the weight of each. It says once how they stand and how far they are from the nose. Then it gives each by its full name, from left to right, with what it stands on and its place across. They have its number on the maps, and come in together from the door. Hooks, straps and braces are called around it by the rules above, and braces that those don't put in order go from left to right.
- **Sharing gives way to the other rules.** Taken in their one-by-one order, each case joins the earliest call that it can, or else begins its own, which later ones may join. It can't join one if:
  - it would go in before something that it rests on or would block;
  - there's a brace between it and a case in that call, since a brace is called between its two ends; or
  - a brace's end would no longer be the first called of the equally near things. So sharing never changes what a brace bears on, or which cases are loose.
- A case that's **still on the dock** is called last and by itself, as having no place.
- **Ready to drive** means that every case is aboard and secured, no strap is fouled, no weight limit is passed, and the front axle has a fifth of the weight or more. Buried cases don't count against it.
- If a change leaves a case more than 2 cm above every lid, or unable to stand where it was or once it has come down, that case goes back to the dock, and the page says so. The same goes for a pack that's opened.

**A brace's strength isn't checked.** Nor does the page know the strength of a strap, a slot or a lid, or whether a tall case could fall over. It takes each case's weight to be at its middle, and the truck to be a plain box on two axles. The three trucks that it offers have typical figures, not real plates.

## What's proved

These hold for every pack, however it was made or opened. Words such as *secured* and *topple* mean just what they do above. The claims are in the files named, which are in site/src/rules/, apart from call_wording.stet.

**The calls** (calls.stet, batches.stet)

- **Every case appears exactly once in the loading calls, after anything it rests on and anything it would block.** The cases on the dock come last, and nothing is called but the pack's cases, straps and braces.
- Each case can be carried straight in, at the height where it will stand. It meets no case that was called before it or with it, and no strap that has been tightened. Braces and slack straps are taken never to be in the way.
- A stacked case stands right on a lid from an earlier call.
- **Every strap that has a clear line is hooked in before any case at its height reaches past its slots. It's tightened once, after all the cases that it would shut out.** A case that reaches past its line goes in first only if one of those is still to come. A hook is called once, at the point given above.
- **Every brace that isn't idle is called exactly once, after one of its ends is in and before the other.** Two with the same ends are one call. Braces come in the order given above, though the part about going from left to right is only tested. They change the other calls only by changing which cases share one.
- **Only like cases in one row share a call.** It has them from left to right, and comes where the first of them would if all were called one by one. A pack with no like cases in one row is called one by one.
- In a pack with no braces, a case misses an earlier shared call only if it rests on or would block something that's called in between. **Once a pack has a brace that isn't idle, it's only tested that like cases do share.**
- The call for a case that's aboard begins "Keep upright" just when it's marked upright, and "Tip on its side" or "Tip on its end" just when it stands that way (call_wording.stet). The rest of its words are only tested.

**The load**

- **A case marked upright is never tipped,** and any other stands only in a way that it's marked for (piece.stet).
- Cases are inside the box and don't overlap, stacks have enough under them, and the marks "floor only" and "nothing on top" are kept. This is checked at every change. It's proved that the check refuses every load that breaks these rules or has no loading order, and no other (load.stet).
- The page's plan has just the cases, straps and braces that were entered, less any strap past the door and any brace whose case isn't aboard. A pack that keeps the rules comes back whole. In any other, a case moves only straight down, and only if it rested on another. If none has come down, none goes to the dock that could have stayed with the rest (plan.stet). That a case comes down when it can, and doesn't go to the dock, is only tested.
- **Every stacked case stands right on a lid** (plan.stet).
- Adding, changing or deleting a case leaves the other cases' entries alone, and reordering them loses none (draft.stet).
- A numbered copy never gets a name that's in use (draft.stet). If another case has a name, the search for it finds one, and otherwise finds none (names.stet). That the form then refuses the name is only tested.

**The checks**

- **A case counts as secured only when walls, straps or other secured cases stop it from rolling,** directly or through braces, and what it rests on is secured. It has no more than 15 cm of play any way, and passes the one test of balance. Every case that meets these rules does count (securing.stet).
- **A secured case can't get far.** While the others stay put, it's stopped in less than 6 cm. If all the secured cases are thrown one way at once, none slides more than 15 cm. Each has a strap somewhere between it and the door. This takes it that no brace gives, no strap's sideways grip slips and nothing tips over (securing.stet).
- **A brace never secures a case by itself.** Without the braces, a secured case would still meet a wall, a strap or a secured case in each direction, within the longest brace's length, or else be gripped sideways by a strap. In a pack with no braces, only those three things count (securing.stet).
- The cases listed as loose are exactly those that aren't secured. Each has just its own faults: the ways in which nothing stops it, any play over 15 cm, and whether it could topple (survey.stet).
- A strap takes the first clear line in its reach, and is reported as fouled just when there's none. Its line never passes through a case, and **it holds a case sideways only if it touches that case's back** (straps.stet, survey.stet, securing.stet).
- A brace bears on the nearest thing that it could, which is a strap if one is as near as any case, and its length is that gap. **Every brace that holds a case or is called has a clear path.** It's reported as idle just when it is, so a path is found whenever there is one (braces.stet, paths.stet, plan.stet, survey.stet). Which of two equally near straps or cases it takes is only tested, and so is that this one is still called first when calls are shared.
- Strap it for me keeps each strap that stops a case, and each of your braces that doesn't end up idle. It leaves a strap only if that stops a case, or a brace that isn't idle bears on it (strapping.stet). What it adds is only tested, and so is keeping a strap for a brace's sake. **It isn't proved to secure anything, and it can leave loose a case that was secured.**
- The axle loads add up to the truck and its cargo, and balance to the nearest kilogram. Each warning is given just when it's true, with the right excess (axles.stet).
- A truck is ready to drive just when every case is aboard and secured, no strap is fouled, no weight limit is passed and the front axle has a fifth of the weight (survey.stet).

**Where the proofs stop**

- They start from the pack as it was entered, and end with the list of calls and the results of the checks. They don't cover the controls that enter it, saving and opening it, or what's drawn and printed.
- words.stet tells the prover what *rests on*, *blocks*, *stops* and the other words above mean. It has its own copy of each number and calls none of the code, and the code is proved to agree with it. That it agrees with this README is for a reader to check, helped by tests at the edges. So to change a rule, change it in all three places.
- The claims choose between a brace's equally near ends with the same function as the code.
- The claims compare names with the same functions as the code. So ignoring capitals and outer spaces is only tested, and so is taking the number off a name.
- It isn't proved that the page never stops with an error.

## What's checked as it runs

That no two cases share an id, and that each size, weight and position is in range, is checked whenever a pack is changed or read. A file that fails is refused.

**That Pack it for me has stacked no case on cases that together weigh less** is checked every time, and the check is proved (packer.stet). A pack that failed would be dropped with an error. That none does fail is only tested.

## What's only tested

- The words of a call, after the pose: which way round, on what, and how far from the nose and the wall. One test follows the words alone, and has to put the case where the plan has it. Another does that for each case in a shared call. The words of a strap's calls and a brace's are tested too.
- That each caution reaches the sheet, alone and with others, and in Chromium that it's still there in print. Also the sheet's figures and maps.
- Which names are shared, for the caution.
- Which cases share a call in a pack with braces, which is compared with a slow model.
- Where cases that were left in the air end up, which is compared with a slow model of gravity.
- Which cases are buried, which is compared with a slow model.
- Which of a case's sizes lies along the truck when it's tipped or turned, and where a case goes when the order of need is changed.
- The words in the list of loose cases.
- Which lids Stack on offers, which is compared with a search of every place on a 10 cm grid.
- Snapping, rolling, stacking, the automatic packing, and which straps and braces are added. They only propose, and what they propose is held to the proved rules.
- The page itself: what it draws and says, dragging by mouse and finger, the forms, asking before a pack is replaced, undo, saving, files and two tabs at once.

How the printed sheet is laid out and split into pages was only looked at. That the pack outlasts a killed browser was only tried by hand.

## The code

| In site/src/ | |
|-|-|
| rules/ | The rules, as plain functions. A `Draft` is what was entered, a `Plan` is a draft held to the rules, and a `Survey` is what's reported about a plan. A `Run` is a strap as it lies in a load, a `Strut` is a brace, and a `Batch` is the cases of one call. words.stet and proofs/ are only for the prover. |
| drawing/ | The geometry of the pictures. |
| views/ | The markup. Its styles are in site/styles/. |
| The rest | The page's state, its wording and what each control does. Every change goes through `session.change`, apart from undo, redo and typing the pack's name. |

The page uses Stet's look, sortable list and drag helper, undo, dialogs, tabs, menus, toasts, tooltips, shortcuts, file button and icons. It leaves out three parts that might have fitted:

- extra/data_table, since the one list of cases is put in order by hand, which a table's rows can't be.
- extra/zoomable, since a drag in a drawing moves a case, and the two drawings have to stay lined up.
- extra/panes, since the side panels have a natural width, and go under the truck on a narrow screen.
