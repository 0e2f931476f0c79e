# Tour Truck Pack

A page on which a crew chief plans how the band's road cases go in the truck, and prints the loading calls. It has no server, and keeps the pack in the browser. It's written in Stet, whose pages are experimental, and has been tried only in Chromium.

    stet run --watch    # serves it at http://127.0.0.1:8080
    stet test           # runs the tests, some of them in Chromium
    stet prove          # proves the claims
    stet release        # writes the site to site/dist

## Using it

It opens on a sample that's nearly packed. **New pack** starts an empty one.

1. **Add the cases,** and choose or enter the truck. Drag a row's handle to set the order in which the next hall needs them.
2. **Drag cases into the top or side view.** Drop one on another to stack it. Select one to roll, turn or tip it, by the buttons or with the arrow keys, R and T. A stack moves with its bottom case.
3. **Place straps** by pressing the wall's anchor slots.
4. **Watch the checks.** The axle loads, the loose cases and the buried ones follow the drag.
5. **Open Loading calls** to step through the load as it's seen from the door, and to print the sheet.

**Pack it for me** and **Strap it for me** do steps 2 and 3, by rule of thumb. They do best with cases of like sizes, and may miss a pack that exists. Changes can be undone until the page is reloaded, and a pack can be saved to a file.

## What the words mean here

The brief leaves these open, so they're decisions.

- A case **rests on** a lid that's level with its base or up to 2 cm lower. It needs such lids under two thirds of it.
- A case **blocks** one that's nearer the nose in the same lane, unless that one can be passed over it. An arrangement with no possible loading order is refused.
- A case is **secured** if it's stopped forward, back, left and right within 5 cm, and all that it rests on is secured. Two cases have to meet on 10 cm each way. The door stops nothing. A tipped case can slide, so it's held to the same rule.
- A **strap** is on one of three rails, at 25, 90 and 150 cm. It's led from its slots to the first clear line across the truck, up to 120 cm behind them. It stops the cases just ahead of that line from going back or sideways. If it's straight, it also stops those just behind it from going forward. One with no clear line holds nothing, and is a warning on the sheet in place of a call.
- A case is **buried too deep** if more than two that are needed later have to come off first. That number can be changed. Those are the cases loaded after it that are on it or behind it, at any height, and so on from each of them.
- A case that's **still on the dock** is called last, as having no place.
- **Ready to drive** means that every case is aboard and secured, no strap is fouled, no weight limit is passed, and the front axle has a fifth of the weight or more. Buried cases don't count against it.
- If a change to a case or the truck leaves a case unable to stand where it was, that case goes back to the dock, and the page says so.

The page doesn't know the strength of a strap, a slot or a lid, or whether a case could topple. It takes each case's weight to be at its middle, and the truck to be a plain box on two axles. The three trucks that it offers have typical figures, not real plates.

## What's proved

The claims are in site/src/rules/, and hold for every pack, however it was made or opened.

- **Every case appears exactly once in the loading calls, after anything it rests on and anything it would block** (calls.stet). A stacked case always has a lid under it by the time it's called (load.stet).
- **A case marked upright is never tipped,** and any other stands only in a way that it's marked for (piece.stet).
- **A case counts as secured only when walls, straps or other secured cases stop it from rolling,** and what it rests on is secured. Any group of cases that's held in that way does count. Every secured case has a strap somewhere between it and the door (securing.stet). The cases reported as loose are exactly the rest (survey.stet).
- No strap's line across the truck passes through a case (straps.stet).
- Cases are inside the box and don't overlap, stacks have enough under them, and the marks "floor only" and "nothing on top" are kept (load.stet). These are checked at every change, and what's proved is that no load gets past the check.
- The axle loads add up to the truck and its cargo, and balance to the nearest kilogram (axles.stet). A truck is never called ready with a case on the dock, a case loose or a weight over its limit (survey.stet).

The claims and the code share the small functions that define *rests on*, *blocks*, *overlaps*, *inside*, *enough under it*, *stops* and a case's leverage on the axles. That those match the words above is only tested, at their edges. That no two cases share an id is checked whenever a pack is changed or read.

## What's only tested

- That a sound arrangement is accepted, and that a change sends no case to the dock without need.
- Which cases are buried, which is compared with a slow model, and which ways a loose case can go.
- That a strap finds its line, and is called once, after the cases that it's behind.
- Snapping, rolling, stacking, and the automatic packing and strapping. They only propose, and what they propose is held to the proved rules.
- The page itself: what it draws and says, dragging by mouse and finger, the forms, undo, saving, files and two tabs at once.

The printed layout was only looked at.

## The code

| In site/src/ | |
|-|-|
| rules/ | The rules, as plain functions. A `Draft` is what was entered, a `Plan` is a draft held to the rules, and a `Survey` is what's reported about a plan. |
| drawing/ | The geometry of the pictures. |
| views/ | The markup. Its styles are in site/styles/. |
| The rest | The page's state, its wording and what each control does. Every change goes through `session.change`, apart from undo and redo. |

The page uses Stet's look, sortable list and drag helper, undo, dialogs, tabs, menus, toasts, tooltips, shortcuts, file button and icons. It leaves out three parts that might have fitted:

- extra/data_table, since the one list of cases is put in order by hand, which a table's rows can't be.
- extra/zoomable, since a drag in a drawing moves a case, and the two drawings have to stay lined up.
- extra/panes, since the side panels have a natural width, and go under the truck on a narrow screen.
