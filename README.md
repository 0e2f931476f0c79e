# Tour Truck Pack

This page helps a crew chief plan how the band's road cases go in the truck. It shows the axle loads, the cases that are free to roll and those that are buried too deep. Then it prints the loading calls, which tell the crew what goes in next, and where. It has no server, and keeps the pack in the browser.

To open it, run `stet run --watch` in this folder, and go to http://127.0.0.1:8080.

## Packing a truck

The page opens on a sample that's nearly packed. To start your own, choose **New pack** and then **Start with no cases**.

1. **Add the cases,** and choose or enter the truck. Drag the rows of the list into the order in which the next hall needs them.
2. **Drag each case into the top or side view.** To stack it, drop it on another or use **Stack on**. Select it to roll, turn or tip it, with the buttons or with the arrow keys, R and T.
3. **Place straps** by pressing the anchor slots in the wall.
4. **Brace the gaps that are left.** A selected case has a button for each side, which says how long a brace there would be. Press it to add the brace, and again to take it off.
5. **Watch the checks,** which follow each drag, until they say **Ready to drive**.
6. **Open Loading calls** to step through the load as it's seen from the door, and press **Print the calls**.

**Pack it for me** does steps 2 to 4 for you, and **Strap it for me** does steps 3 and 4. You can undo any change, and save the pack to a file.

### An example

Start with no cases, in the 7.5 t box truck. Press **Add a case** for each of these rows, and leave the other fields alone.

| Name | Length | Width | Height | Weight | How many |
|-|-|-|-|-|-|
| Amp rack | 60 | 80 | 110 | 120 | 1 |
| Sub | 80 | 120 | 70 | 90 | 2 |

Press **Pack it for me**. The page says "Ready to drive", with 2,558 kg on the front axle and 1,942 kg on the rear. The amp rack is needed first, so it goes in last, and **Loading calls** shows this:

    1  Sub ×2  90 kg each
       Keep upright, crosswise. At the nose.
       Sub 2: on the floor, 2 cm from the left wall.
       Sub 1: on the floor, 122 cm from the left wall.
    2  Hook in slot 4, low rail
       Leave the strap slack along its line, 140 cm from the nose.
    3  Amp rack  120 kg
       Keep upright, crosswise, on the floor. 80 cm from the nose, 82 cm from the left wall.
    4  Tighten slot 4, low rail
       Behind Amp rack.

Before you trust it with a real load, read its [limits](#limits).

## What's proved

These hold for every pack, however it was made or opened. Words such as *secured* mean just what they do in [the rules](#the-rules). The claims are in the files named, most of which are in site/src/rules/.

**The calls** (calls.stet, batches.stet, call_wording.stet)

- **Every case appears exactly once, after anything it rests on and anything it would block.** Those on the dock come last, and nothing is called but the pack's cases, straps and braces.
- Each case can be carried straight in, at the height where it will stand. It meets no case that was called before it or with it, and no tightened strap. Braces and slack straps are taken never to be in the way. A stacked case stands right on a lid from an earlier call.
- Every strap that isn't fouled is hooked in and tightened when the rules say, and every brace that isn't idle is called once, between its two ends. Braces come in the rules' order, though the part about left to right is only tested.
- Only like cases in one row share a call. It has them from left to right, and comes where the first of them would. If no brace is holding, they share whenever the rules let them.
- A case's call begins "Keep upright" just when it's marked upright, and "Tip on its side" or "Tip on its end" just when it stands that way.

**The load** (piece.stet, load.stet, plan.stet, draft.stet, names.stet)

- **A case marked upright is never tipped,** and any other stands only in a way that it's marked for.
- A load is refused just when a case is outside the box, overlaps another, has too little under it or breaks a mark, or there's no loading order. Every stacked case stands right on a lid.
- The plan has just the cases, straps and braces that were entered, less any strap past the door and any brace whose case isn't aboard. A pack that keeps the rules comes back whole. In any other, a case moves only straight down, and only if it rested on another. If none has come down, none goes to the dock that could have stayed with the rest.
- Adding, changing or deleting a case leaves the other cases' entries alone, and reordering loses none. A numbered copy never gets a name that's in use, and the search for a name finds a case just when one has it.

**The checks** (securing.stet, survey.stet, straps.stet, braces.stet, axles.stet, strapping.stet)

- **A case counts as secured only when walls, straps or other secured cases stop it from rolling.** It counts just when it meets the rule, and every other is listed as loose, with just its own faults.
- **A secured case can't get far.** While the others stay put, it's stopped in less than 6 cm. If all are thrown one way at once, none slides more than 15 cm. Each has a strap somewhere between it and the door. This takes it that no brace gives, no grip slips and nothing tips over.
- A brace never secures a case by itself. Without the braces, a secured case would still meet a wall, a strap or a secured case in each way, within the longest brace's length, or else be gripped by a strap.
- A strap takes the first clear line in its reach, is reported as fouled just when there's none, and grips a case only by touching its back.
- A brace bears on the nearest thing that it could, which is a strap if one is as near, and its length is that gap. It's reported as idle just when it is, and any other has a clear path.
- The axle loads add up to the truck and its cargo, and balance to the nearest kilogram. Each warning is given just when it's true, with the right excess, and so is "Ready to drive".
- Strap it for me keeps each strap that stops a case, and each of your braces that doesn't end up idle. It leaves no strap that's against nothing. It isn't proved to secure anything.

The proofs start from the pack as it was entered, and end with the list of calls and the results of the checks. They don't show that the page never stops with an error.

## What's only tested

Two rules are **checked as the page runs.** Ids have to differ, and each size, weight and position has to be in range, so a file that breaks that is refused. And a proved check holds each pack from Pack it for me to its rule on weights. One that failed would be dropped with an error, and that none does is only tested.

These are **compared with slow models:**

- which cases are buried;
- where cases that were left in the air end up;
- which cases share a call when a brace is holding;
- which of two equally near straps or cases a brace takes, and that sharing keeps that one first, since the claims choose with the code's own function; and
- which lids Stack on offers.

These have **ordinary tests:**

- the rest of each call's words, which one test follows to put a case where the plan has it;
- that each caution reaches the sheet and the paper, and the sheet's figures and maps;
- ignoring a name's capitals, outer spaces and number, which the claims do with the code's own functions, and refusing a name or warning of it;
- which of a case's sizes lies along the truck, and where a case goes when the order of need is changed;
- snapping, rolling, stacking, packing, and which straps and braces are added or kept for a brace's sake, all of which only propose what the proved rules then check; and
- the page itself: what it draws and says, dragging, the forms, undo, saving, files, two tabs at once, and the example above.

How the sheet is laid out on paper was only looked at. That the pack outlasts a killed browser was only tried by hand.

## Limits

"Ready to drive" doesn't cover any of these:

- The page doesn't know how strong a strap, a brace, a slot or a lid is, or whether a tall case could fall over.
- A strap counts however little of a case's height it catches. It may also run between a lid at its rail's height and the case on that lid.
- Balance from side to side isn't checked, and toppling isn't tested tier by tier. The one test of balance takes no account of weights, heights, braking or corners.
- A case's weight is taken to be at its middle, and the truck to be a plain box on two axles. The three trucks on offer have typical figures, not real plates.

The buttons work by rule of thumb:

- Pack it for me does best with cases of like sizes, and may miss a pack that exists. It can replace a ready pack with one that overloads an axle, and the checks then say so.
- Strap it for me can say that no strap or brace can secure a case, when some would. Very rarely, it leaves loose a case that was secured, when a new strap takes over the brace that held it.
- Another choice of straps and braces might need fewer. An added strap can also be left spare, once it has taken over a brace from one of yours.
- Very rarely, Stack on offers a lid whose only place would leave no loading order, and says so when that's chosen.

A name in Hebrew or Arabic scrambles the figures beside it in a call. Stet's pages are experimental, and this one has been tried only in Chromium.

## The rules

SPEC.md leaves these open, so they're decisions.

### Standing and moving

- A case **rests on** a lid that's level with its base or up to 2 cm lower, and needs such lids under two thirds of it. The marks "floor only" and "nothing on top" are always kept.
- A case **blocks** one that's nearer the nose in the same lane, unless that one can be passed over it. An arrangement with no loading order is refused.
- After any change, and when a pack is opened, a case that's 1 or 2 cm above the highest lid under it **comes down** on to that, with all that it carries. One that's further up, or can't stand where it was or once it's down, goes back to the dock, and the page says so.
- A case that's moved takes along any that rests on it, even one that only overhangs it. One that's rolled keeps its height until it stops. Tip passes over a pose that there's no room for.
- **Stack on** offers each lid that has room for the case without overhanging, in any way that it may stand, and each where it can overhang near a front corner.

### The checks

- A case is **secured** if it's stopped forward, back, left and right, within 5 cm or by a brace, has no more than 15 cm of play in any of those ways, couldn't topple, and all that it rests on is secured. Two cases have to meet on 10 cm each way. The door stops nothing. A tipped case can slide, so it's held to the same rule.
- Its **play** in one way is its gap to a wall or strap that stops it, or its gap to a secured case that stops it plus that case's play, whichever is least. A strap's grip leaves none. The list of loose cases gives each play of more than 15 cm, which it measures through loose cases too, so long as they end at a wall or a strap.
- A stacked case **could topple** if its middle is outside the smallest rectangle around the floor cases that carry it, directly or through others. The edge counts as inside.
- A case is **buried too deep** if more than two that are needed later have to come off first. You can change that number. What has to come off is each case that's loaded after it, in the one-by-one order, and is on it or behind it at any height, and so on from each of those.
- **Ready to drive** means that every case is aboard and secured, no strap is fouled, no weight limit is passed, and the front axle has a fifth of the weight or more. Buried cases, idle braces and shared names get a caution on the sheet, but don't count against it.

### Straps

- A strap is on one of three rails, at 25, 90 and 150 cm. It's led from its slots to the first clear line across the truck, up to 120 cm behind them. With no such line it's **fouled,** holds nothing, and has a warning in place of a call.
- It stops the cases that are up to 5 cm ahead of its line from going back. It **grips** only those whose backs are exactly on the line, which stops them from going sideways. If it's straight, it also stops those just behind it from going forward.
- It's **against** a case, even a loose one, if it stops that case in any way, or that case's brace bears on it and isn't idle.

### Braces

- A loaded case can have one brace on each side. It goes on facing the same way in the truck when its case is moved, turned or tipped, and goes when its case leaves the truck. It weighs nothing, carries nothing and doesn't prevent toppling. It never blocks or buries a case, or fouls a strap.
- It **bears on** the nearest wall, strap or case that would stop its case on that side, but for the gap, which is its length. A strap's grip doesn't count. Of equally near things, a strap comes before a case, and then the one that's called or tightened first. It's measured afresh at every change.
- It needs a **clear path,** 10 cm wide and 10 cm high, straight from its case's face to the wall, the strap's line or the other case's face, and is drawn along that. The whole square has to be on each face, and a path to a strap has to be at the strap's height. Only cases can be in its way, and a blocked brace doesn't turn to something else.
- It's **idle** if it has nothing to bear on, no gap, no clear path, or a gap of more than the longest brace. That length is part of the pack, and is set above the list of loose cases: 10 to 120 whole cm, and at first 60. An idle brace stays, drawn as a dashed stub, but it holds nothing, has no call and isn't seen from the door.
- Any other brace stops its case that way with no gap, and stops a case that it bears on the opposite way. A strap that it bears on gains no grip.

### The calls

- A strap **shuts out** a case that's wholly ahead of its line, unless the case can be passed over it. It's tightened once, after all such cases. A case that reaches past its line goes in first only if one of those is still to come.
- If a case that's called before a strap is at its rail's height and reaches past its slots, the strap gets an earlier call to **hook it in** and leave it slack along its line. That comes just before the first such case. Hooks before the same case go by slot, and then from low to high.
- A **brace's call** gives its length and both its ends, and comes just before the later end's call, ahead of any hooks there. A wall is there from the start, and a strap once it's tightened. Several before one call go in the order of their other ends: nose, left wall, right wall, then as called, and then from left to right. Two with the same ends are called and counted as one.
- Cases are **alike** if their sizes, weight, department and marks are the same, and so are their names, apart from capitals, outer spaces and one space and run of the digits 0 to 9 at the end. So "Sub" and "sub 7" are alike, but "K1" and "K2" aren't, and nor are "Sub 1" and "Sub 1 2". They're **in one row** if they're tipped and turned the same way, and are the same distance from the nose and from the floor, even with others between them.
- Like cases in one row have a **shared call,** where the first of them would be called one by one. Its heading is the leftmost's name, less its number, with the count and the weight of each. It says once how they stand and how far they are from the nose, and then gives each by its full name, from left to right, with what it stands on and its place across. They have its number on the maps, and come in together from the door.
- Taken in their one-by-one order, each case joins the earliest call that it can, or else begins its own, which later ones may join. It can't join one if it would go in before something that it rests on or would block, if there's a brace between it and a case in that call, or if a brace's end would no longer be the first called of the equally near things. So sharing never changes what a brace bears on, or which cases are loose.
- A case that's still on the dock is called last and by itself, as having no place.

### Pack it for me and Strap it for me

- Both secure every case that a strap in every slot and a brace on every side would. They add braces only where straps can't do the job, and nothing to spare, apart from what the limits say.
- **Pack it for me** starts afresh, and lines up the backs of each row so that a strap grips them all. It never stacks a case that weighs more than all those that it rests on put together, and leaves it on the dock if there's no other room. That rule doesn't apply to stacking by hand.
- **Strap it for me** keeps your braces, less any that end up idle, and keeps just the straps that are against a case. So one of yours goes if its only brace ends up on a strap that had to be added. Pressing it again changes nothing.

### Names, undo and files

- The form refuses a name that another case has, ignoring capitals and outer spaces. Copies are numbered, so several can be added under a name that's taken. A pack that already has shared names still opens, but to edit one of those cases you have to rename it too.
- The last 200 changes can be undone, until the page is reloaded or another tab changes the pack. A dialog won't save over a case, a truck or a pack that another tab has changed since it was opened.
- Starting a new pack, opening the sample and opening a good file all ask first, and offer to save the present pack. They don't ask if it has no cases, or is the untouched sample.

## The code

    stet test       # runs the tests, some of them in Chromium
    stet prove      # proves the claims
    stet release    # writes the site to site/dist

| In site/src/ | |
|-|-|
| rules/ | The rules, as plain functions. A `Draft` is what was entered, a `Plan` is a draft held to the rules, and a `Survey` is what's reported about a plan. `Tackle` is some straps and braces. In a load, a strap lies as a `Run`, and a brace is either a `Strut` or `Idle`. A `Batch` is the cases of one call. |
| drawing/ | The geometry of the pictures. |
| views/ | The markup. Its styles are in site/styles/. |
| The rest | The page's state, its wording and what each control does. Every change goes through `session.change`, apart from undo, redo and typing the pack's name. |

Each file's tests are beside it. They share packs from rules/fixtures.tests, and ways to open and read the page from helpers.tests.

In rules/, words.stet, call_order.stet and proofs/ are only for the prover. words.stet says what *rests on*, *blocks* and the other words above mean. It has its own copy of each number and calls none of the code, so don't merge the two. That it agrees with this README is for a reader to check, so to change a rule, change it in all three places.

The page uses Stet's look, sortable list and drag helper, undo, dialogs, tabs, menus, toasts, tooltips, shortcuts, file button and icons. It leaves out three parts that might have fitted:

- extra/data_table, since the one list of cases is put in order by hand, which a table's rows can't be.
- extra/zoomable, since a drag in a drawing moves a case, and the two drawings have to stay lined up.
- extra/panes, since the side panels have a natural width, and go under the truck on a narrow screen.
