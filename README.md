# Bills Against Late Payers

This is a cash planner for a landscaper who keeps her own books. It shows which of the next nine weeks' bills depend on money that may come late, so that she can tell when it's safe to order the paving, and whom to ring. It runs in the browser with no server, and her books stay there.

## The page's words

- An invoice's **latest day** is its due date, stretched by how late its customer has paid before.
- An invoice is **counted on** for the bills that come after its latest day. One that's in dispute, or later than its customer has ever been, isn't counted on at all.
- A bill is **covered** if the money in hand and the invoices that are counted on would pay it on its day.
- A bill is **Safe** if it and every bill before it are covered. It's **Not safe yet** if it's covered but an earlier bill isn't.
- A bill is a **Clash** if it isn't covered, but would be if customers paid on time.
- A bill is **Short** if it wouldn't be covered even then.
- The bill that she has chosen is **Risky** if it would be Safe, but takes money that another bill needs.
- The **pot** is the money that she has set aside for tax, and the **share** is the part of each customer's payment that goes into it.

## Try it

You need Stet and Node 22.15 or later. Run `stet run --watch` in this folder, and open the address that it prints.

The page opens on an invented business. If you've used it before, press “Load the example” at the foot of the page, and then “Replace”. The example's dates follow today's, so these steps and figures are the same on any day.

1. **Read the headline.** It says that Friday's wages (or next Friday's) need the orchard job paid, and “Otherwise you could be £1,410 short.” The £3,450 paving order is already chosen. It's Risky, since it takes the wages' money.
2. **See whom to ring.** Under “Whom to ring”, the page says to ask Margaret Ashby for £4,200 and Brookfield School for £5,600, and by when.
3. **Find the paving's first safe day.** Press “Move to first safe day”, or slide the paving along its band to the first green day, with a finger, the mouse or the arrow keys. It lands on a Wednesday, 21 days late. The headline now says that every bill is safe, and there's nobody to ring.
4. **Or get the money in.** Press Undo. On Margaret Ashby's card, press “Record what they said”, tick “Record a payment”, and save. There's now £8,100 to spend, and only the school is left to ring.

“Start your own” clears the example. Keep your books under Bills, Invoices and Customers, and press the money at the top of the page to correct it or to set the share.

## The rules that it keeps

The first four are from the brief, SPEC.md. The rest go by subject, each with its known limits.

- A bill shows as Safe only if it and everything before it are covered with every customer at their slowest.
- Money set aside for tax pays only tax.
- Moving a payment never changes its amount or the other dates.
- Wages can't be moved, by sliding or by editing. If they're on the wrong day, she has to delete them and enter them again.

### Judging a bill

- A bill is as short as the spending money is overdrawn at the end of its day, since an overdraft is never counted on. So bills that draw on that money on one day are covered together or not at all.
- Tax beyond the pot comes out of the spending money. Tax is never short while the pot has paid all the tax so far in full.
- An invoice pays for bills from the day after it's expected, or at once when its payment is recorded.
- A bill whose day has passed counts as due today, until it's marked paid.
- Bills beyond the nine weeks get no verdict. If the Bills list has any in the next 28 days, the headline ends by naming the largest, or the earliest on a tie, and counts the others. That line shows whatever her money is, and changes no verdict, colour or offered day. It misses a repeating bill that isn't entered yet.

### Moving a bill

- A day is green, or safe, for the chosen bill only if the bill is Safe there and leaves no other bill in the nine weeks shorter than it would be without it. That includes a bill that's already short.
- A day is striped if the bill is Safe there but leaves another shorter. The bill is then Risky, and its sentence names the first such bill, wages first within a day. When it isn't chosen, it shows as Safe.
- If no day is safe, the least risky is the earliest striped day that puts the first uncovered bill off longest. It's offered only if that then falls later than it does now. Otherwise the page says “No day is safe yet”.
- A move that the page offers never leaves another bill in the nine weeks shorter than it was. She can still slide a bill to any day. Tax can be moved too, and the page warns when that makes it late.
- Having less money, to spend or in the pot, never turns a day safe.
- In a light or dark high-contrast theme, the chart keeps all its marks, bars and days, in the theme's colours. Safe days are solid, striped days are striped, and unsafe days are a thin line.

### When an invoice is counted on

- A customer's invoices are stretched by the longest of these: their slowest payment, their most overdue undisputed invoice, their worst write-off, and 30 days if they have fewer than three payments. The words on their habits mention a write-off, and say when they have fewer than three.
- An invoice that's already later than its customer's slowest payment, or than 30 days if they have none, isn't counted on until it's paid.
- A disputed invoice is still owed, but is never counted on. Clearing it or writing it off leaves its customer's history and write-off alone.
- A promise to pay by a given day covers what's left of one invoice, and a new one can't be for a day that has passed. If it's later than that invoice's latest day it becomes that day, and otherwise it changes no figure. It never has an invoice counted on that wasn't, or makes a bill Safe that wouldn't be without it.
- A promise is **in time** for a bill if its day is before the bill's and hasn't passed. It's **too late** if it's on or after the bill's day.

### Whom to ring

If everyone who's listed pays by the day asked, no bill in the nine weeks is shorter than if every customer had paid on time. A bill asks only for invoices that aren't counted on for it. A call asks for all that's left of an invoice, but only the part that could go on the bill counts towards covering it.

- **Promises come first.** Each that's in time is judged as if it came on its promised day, or its due date if that's later. If they would cover a Clash, nobody else is listed on its behalf.
- **A Clash asks for enough “to cover” it,** from the invoices that are due before its day. It keeps to the first of these groups that would do if paid the day before: those promised in time; those and any that have a latest day and aren't promised too late; all of them. What “would do instead” comes from the same group.
- **A Short bill asks for everything that's due by its day,** that day included, “towards” it. The largest comes first, and the longest due on a tie. The bill stays Short, with the same figures.
- **Tax asks for shares on a later bill's behalf.** A bill may be shorter because a share comes too late for the tax before it. If payments on the day before the bill wouldn't cover it, each earlier tax bill that the pot may not pay asks for every invoice that's due before it and isn't counted on for it, “so that its share can go towards” the tax. If prompt payers would cover the later bill, it's a Clash that asks as a Short bill does. If the promises would, but only through their shares, it's such a Clash too, and it and the tax ask only for what's promised in time for them.
- **An invoice is listed once,** on a card for the first bill that asks for it, and the cards go in the order of their bills. Those that are promised in time go last, under “Promised”, even if they're in dispute. Any other card says if its promise is too late or hasn't come, and every card says if it's in dispute. “No call would be enough” shows only when nobody is listed.
- **A card has a button to ring** only if the phone number is one plain number. Anything else is shown as it was typed.
- **The headline** says so if the promises would cover its Clash. If all that its Short bill asks for would cover it, it says to ask for what's due that day to come early. It offers “See whom to ring” if its bill asks for any invoice, unless the screen is wide enough to have the calls alongside.

The calls have these limits.

- A promise to pay early counts only from the due date. If that's after a bill's day, the bill gets no card for it, and the page may say “No call would be enough”. If it's on a Short bill's day, the card is under “Promised”, but the headline still says to ask.
- A Clash names invoices by their jobs alone, so two that are called “mowing” read alike. It names them all, and twenty or thirty can fill most of a small phone's screen.
- A Clash that needs earlier shares names no job, though its cards do. It puts its whole shortfall down to the shares, even if part of that is just an invoice being late.

### Payments and write-offs

- A payment adds to her money, to spend and in the pot together, exactly what it takes off what she's owed. It can't be £0, more than is left, or on a future day. The rest keeps its due date, and every total, verdict and call goes by it. “Mark paid” pays the rest, today. Only Undo takes a payment back.
- Only clearing an invoice adds to its customer's history, with one entry for the latest of its payments' days. So paying an undisputed invoice in parts, in any order and at one share, leaves the same money and history as paying it whole on that day.
- An overdue invoice can be written off, which drops what's left of it. Unless it was in dispute, that customer's invoices, new ones too, are then stretched by at least as many days as it was overdue. The worst write-off counts, until she clears it in their form.
- A write-off isn't a payment. It doesn't change her money, how late the customer usually is, how many payments they have, or when their invoices stop being counted on. It never has another invoice counted on sooner or newly, and never turns a bill Safe.
- Deleting an invoice also drops the rest and leaves her money alone. Deleting and re-dating are for mistakes in typing, so they forget how late it was.

### The share for tax

- The share is a whole number of percent from 0 to 50, and empty means 0. It's 0 in the example, in empty books and in older books, and then it changes no figure or verdict.
- That share of each payment goes into the pot, the rest is hers to spend, and the invoice goes down by the whole payment. It goes by the share that's set when she enters the payment, even if the invoice is in dispute or she's overdrawn. It's rounded to the nearest penny on the invoice's running total, so the parts put by just what the whole would.
- Setting the share never moves money that she already has, and no share is taken from a correction.
- The plan splits each unpaid invoice just as paying it would, so that wages never look Safe on money that's bound for the pot. The share can pay tax from the day after it's expected, and nothing else. Nor does it make up for spending money that earlier tax has taken.

That has two odd results.

- Tax that a share would pay in full still shows as Short or a Clash, if the pot ran out on earlier tax and she's overdrawn that day. A share that came early would go on the earlier tax.
- A promise can turn a tax bill from Risky to Safe, by putting a share off past earlier tax so that it pays the chosen bill. The later bill is no less short.

### Bills that repeat

- A bill that repeats is entered for the nine weeks, and keeps coming as the days pass.
- “The later ones” in its form go by due date, and not by where a bill has been moved. They can't be changed from a bill that's been re-dated beyond one that isn't entered yet.
- The Bills list doesn't show which series are still going, so a bill of one that has ended still says “repeats”. If she deletes all of a series' entered bills without the later ones, there's nothing to edit until the next turns up.
- Paid bills aren't remembered, so a copy is believed about how many of a series have been entered. Raising that count by hand skips paydays, and lowering it enters them twice. Nothing on the page does either.

### Customers' names

- Names that differ only in capitals, in the number or kind of spaces between words, or in straight and curly apostrophes, are one customer's. No edit makes a second customer of one name.
- Any other difference makes a new customer, so “Pat OBrien” isn't “Pat O'Brien”. The only sign is the form's “No payments yet”, and two customers can't be merged.
- Books that already have two customers of one name keep both. Both can be edited, though neither can be given the other's exact spelling. A name then finds the one who's spelt just so, or else the first. An invoice stays with its customer unless she changes the name.

### Forms and Undo

- Save takes the whole form as one step for Undo, and saves nothing if any part is refused. So “Record a payment” goes by an amount, due date, customer or dispute that's changed along with it.
- An invoice's Amount is its whole sum, and must exceed what's been paid. Its payments, promise and dispute stay with it when it's edited, even if it's given to another customer.
- “Write off” goes by the saved invoice, so it's disabled while there's a payment or a change of dispute that isn't saved.
- If what a form is about changes while it's open, as it may in another tab, the form won't save it, record anything about it, delete it or write it off. She has to open it again.
- Sums are in pounds, up to £9,999,999.99 each, and dates run from 2000 to 2099.
- Undo reaches every change, until the page is reloaded or another tab saves. A slide is one step, and so is holding a key down. Separate presses are separate steps.

### Saving

- The books are saved in Stet's `:unsent` area, which outlasts a killed browser. They're copied to `:local`, where earlier releases keep them, and read from there only if the first has none that can be read. She can also download a copy, and open one.
- While the books on screen aren't saved, every screen warns of it, and the footer doesn't say that they're saved. Only the untouched example goes unsaved without a warning. She can go on working, and both a copy and the next save that succeeds have all her changes.
- If another tab saves while this one has refused changes, neither erases the other's work. This one goes on warning, and can't save until she undoes those changes or reloads. To keep them, she downloads a copy first, and opens it afterwards.
- A damaged copy is refused. If the saved books can't be read, the page says so and shows the example. Her next change ends that warning and keeps their text under `books.unread`, but the page can't download it.
- An earlier release drops write-offs, payments, promises, disputes and the share if it saves, with no warning. It takes what's left of an invoice for the whole, so it counts no money twice, but it does count on one that's in dispute or promised late. A tab that's left open on it may fail to save without saying so.
- The books have no limit on their size, but large ones are slow. A move takes under a second with 250 bills and 100 invoices, and up to 9 seconds with 600 and 300.

## What's proved

These hold for every input, whenever the code gives an answer. A sum that overflows, or a date that leaves its range, stops that action and doesn't give a wrong figure. `stet prove --list-claims` prints each claim in full.

- **Safe means safe.** There's enough for a Safe bill and every bill before it, so long as each invoice that's counted on arrives by its latest day. Only tax needs the pot or a share, and never a share that comes after it.
- **The page doesn't cry wolf.** If the spending money would pay every bill, they're all Safe. A bill is called Short only if it would be with every invoice paid on time, and by the sum that's given. With a share of 0, none of an invoice is held back for tax.
- **The plan leaves nothing out.** It has the books' money, and every bill and invoice just once. Each invoice is stretched, or not counted on, just as the rules say. A repeating bill is entered once for each of its days, before any plan is made. The bills that are found just past the chart are exactly those of the next 28 days, in the right order.
- **Neither a promise nor a write-off makes a bill Safe.** A write-off also leaves her money alone, and has no other invoice counted on sooner or newly, on the day that it's made. These proofs aren't about green and striped days.
- **The days that it offers are right.** The green days, the first safe day, the least risky day and the bill that a Risky one leaves shorter are those that the rules describe. An offered move leaves no bill in the nine weeks shorter, and having less money never turns a day safe at the same share.
- **The calls are enough.** If everyone listed pays by the day asked, and the rest by their latest, no bill in the nine weeks is shorter than if every customer had paid on time. What a Clash names would cover it, and so would any one invoice that “would do instead”.
- **The calls are just what the bills ask for.** Each is listed once and in time for its bill, with the promised ones last. A Clash keeps to the first group that would do, and a Short bill asks for what the rules give, in that order. A bill is found to have been promised its money just when the promises would cover it, and then nobody else is listed on its behalf.
- **Every edit of the books keeps their rules,** even one that's added later as an `edit self` method of `Books`. Her money changes only when she corrects it or says that something was paid, and only tax or a correction takes from the pot. The share changes only when she sets it, and setting it moves no money. Wages keep their day, no bill changes its kind, and a bill goes only by being paid or deleted. No write-off is made or forgotten as a side effect, nobody comes by another's name, and no two things of a kind share an id.
- **Each edit does its own job.** A move changes only that bill's day, and paying a bill takes exactly its amount. A customer's payment adds just what it takes off its invoice, with the pot's part within a penny, and paying in parts comes to the same as paying at once. Adding, editing or deleting an invoice changes what she's owed by just that invoice, and an edit keeps its payments, promise and dispute. A promise, a dispute or a write-off touches no other invoice, and “the later ones” are just those of that series that are due later.
- **Refusals follow the rules.** A payment, a promise, an invoice's amount, a new customer and a change to the later ones are refused just when the rules say so. An edited customer is refused only for another's name.
- **She's asked first.** The function that starts empty, loads the example or opens a copy is called only after a yes.

The proofs stop short of these things.

- They don't say that a button makes the right edit, or that a screen draws the right answer. A new button could replace the books through `state.change` without asking.
- That the page asks first, and that it enters the repeating bills before making a plan, both rest on Stet's experimental model of a page.
- Undo, Redo, a copy, the example, starting empty and another tab replace the books whole. The ids are still unique then, but the rules about edits don't apply.
- Saved books and copies are checked each time that they're read, for their ids, amounts, share and dates, and that no wages have been moved. Those that fail aren't used or repaired.
- Nothing says that she's asked to make as few calls as possible.

## What's only tested

- **Everything that the page draws and does** is only tested, including its wording, reading what's typed, saving, Undo, and that older books open. The page tests read back its figures and measure its marks in Chromium. They try two tabs, full storage, forms left open, interrupted slides, small screens and the keyboard. One script reads the pixels in emulated high-contrast themes.
- **These parts of the rules** are only tested:
  - which invoices are drawn, which one a Clash asks for first, that it picks from the whole of its group, and the order of the calls;
  - that tax asks for a share only when a later bill needs it, whether what a Short bill asks for would cover it, and that the headline says when money has been promised;
  - how much is left to spend when there's a share and she isn't short;
  - that neither a promise nor a write-off turns a day green for a supplier's bill;
  - which spellings count as one name, and that the first of two namesakes is found;
  - that a repeating bill keeps its id as the days pass, and that the money's form hands back its figures as they were.
- **Slow, plain models check the code** on generated input. One lives through the days one at a time beside the plan and its striped days. One keeps the books as a plain list for months. Drawn sessions in the page check that Undo goes back through 1,100 steps, and that the books on screen are saved or else it warns.

Stet's pages are experimental, and this one has only been tried in Chromium. Killing the browser has only been tried by hand. Nobody has yet tried it in real sunlight, in Windows' own contrast themes or with a screen reader.

## Working on it

    stet test           # runs the tests, and with --scripts those in test/ too
    stet prove          # proves the claims
    stet release        # writes the site to site/dist

The code is in site/src.

| To find | Look in |
|-|-|
| The books and every edit of them | books.stet and books/ |
| When an invoice is counted on | customers.stet |
| Which bills are covered, and their verdicts | forecast.stet, verdicts.stet |
| Green and striped days | moving.stet |
| Who's asked, and why | `request` in calls.stet, with picking.stet for a Clash's invoices |
| The clock, saving, Undo, the slide and the chosen bill | state/, history.stet |
| The screens and their sentences | app.stet, plan.stet, the `*_table.stet` files, wording.stet |
| The forms, and how they refuse | the `*_form.stet` files, `submit` in editor.stet |
| What's proved | theorems/, and the `claim` lines in the code |
| What the proofs rest on | reference_sums.stet, what_if_sums.stet, lemmas/ |

A .tests file is named for the file or the subject that it tests. The shared helpers are in fixtures.tests for plans, sample_books.tests for books, and pages.tests for the page. The reference sums and the tests' slow models repeat the code on purpose, so don't merge them with it.

The code has its own names for some things.

| In the code | On the page |
|-|-|
| `squeezes`, `squeezed` | A striped day, on which the chosen bill is Risky, and the bill that it puts at risk |
| `waiting` | Not safe yet |
| `picked` | The chosen bill |
| `Regular`, `series`, `topped_up` | A bill that repeats, its bills, and entering them |
| `Forecast` | The plan |
| `Expected`, `is_sure_before` | An unpaid invoice with its latest day, and being counted on |
| `in_doubt` | Due before a bill, but not counted on for it |
| `spare` | Left to spend |
| `Cash` | Money today |
| `Outlook` | A day's colour. The Bills list's Outlook column is a `Verdict` |
| `news` | What they said: a payment, a promise or a dispute |
| `ledger` | The Bills, Invoices and Customers lists |
| `keeping` | The footer's buttons, and the warnings about saving |

Of Stet's parts, the page uses the starter's look, data_table, undo, uploads, icons, and the dialog, toasts, tabs, tooltips, shortcuts and combobox widgets. It leaves sortable and range_slider, since a bill slides to one day and not to a place in a list or over a range. It leaves zoomable and panes, since the nine weeks are meant to be seen whole and a drag moves a bill. It leaves MultiSelect, since a customer's history may have the same number twice.
