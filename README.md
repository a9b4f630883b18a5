# Bills Against Late Payers

A cash planner for a landscaper. It lays out the next nine weeks in bands, with each bill on its day and each unpaid invoice stretched to the latest that its customer has paid. Where a bill depends on money that may still be on its way, it says so: *Friday’s wages need the orchard job paid by Thursday.*

- **Slide a bill** along its band, with a finger, the mouse or the arrow keys. Green days are safe, and striped days take money that a later bill needs. One button goes to the first safe day.
- **See whom to ring,** what to ask for and by when, and check the sums behind any bill.
- **Record what they said:** a payment of part or all, a promise, or a dispute.
- **Put a share of each payment by for tax.** It's set under “Money today”, and the plan allows for it.
- **Keep the books** under Bills, Invoices and Customers. Clearing an invoice adds to its customer's history, and a bad debt can be written off. Undo takes back a change, until the page is reloaded or another tab saves.

It opens on an invented business, and “Start your own” clears that. The books stay in the browser, and you can download a copy.

The page is written in Stet, whose pages are experimental. It has only been tried in Chromium.

    stet run --watch    # serves the page, and needs Node 22.15 or later
    stet test           # runs the tests, and with --scripts those in test/ too
    stet prove          # proves the claims
    stet release        # writes the site to site/dist

## The rules that it keeps

1. A bill shows as safe only if it and everything before it are covered with every customer at their slowest.
2. Money set aside for tax pays only tax. Tax beyond the pot comes out of the spending money.
3. Moving a payment never changes its amount or the other dates.
4. Wages can't be moved, by sliding or by editing. Wages entered on the wrong day have to be deleted and entered again.
5. A day is safe for the chosen bill only if the bill is safe there, and leaves no other bill in the nine weeks shorter than it would be without it. That includes a bill that's already short.
6. Having less money, to spend or in the pot, never turns a day safe.
7. A move that the page offers never leaves another bill in the nine weeks shorter than it was. She can still slide a bill to any day.
8. An invoice that's already later than its customer has ever been isn't counted until it's paid, and their other invoices are stretched as far, unless it's in dispute. That goes by their slowest payment, or by 30 days if they have none.
9. Until a customer has three payments in their history, their invoices are stretched by at least 30 days, so none is counted on before it's 30 days late.
10. Tax can be moved. The page warns when that makes it late.
11. An overdue invoice can be written off, which removes it. That customer's invoices, new ones too, are then stretched by at least as many days as it was overdue that day, unless it was in dispute. The worst write-off counts, until she clears it in their form.
12. Writing off a debt never changes her money, never has another invoice counted sooner or newly counted, and never turns a bill safe.
13. A Short bill asks for every unpaid invoice that's due by its day, that day included, and isn't counted on for it. The largest comes first, and the longest due on a tie. The bill stays Short, with the same figures.
14. If everyone listed pays by the day asked, no bill in the nine weeks is shorter than if every customer had paid on time.
15. If the Bills list has any whose day is in the 28 days after the chart's last, the headline ends by naming the largest, or the earliest on a tie, and counts the others. That line shows whatever her money is, and changes no verdict, colour or offered day.
16. A payment adds to her money, to spend and in the pot together, exactly what it takes off what she's owed. It can't be £0, more than is left, or on a future day. The rest keeps its due date, and every total, verdict and call goes by it. Only Undo takes a payment back.
17. Only clearing an invoice adds to the history: one entry, measured to the latest of its payments' days. So paying an undisputed invoice in parts, entered in any order at one share for tax, leaves the same money and history as paying it whole on the latest part's day.
18. “Mark paid” pays the rest, today. “Write off” and “Delete” drop the rest, and leave her money alone. The form's Amount is the whole sum, and must exceed what's been paid.
19. A promise covers what's left, and a newly set one can't be past. If it's later than the invoice's latest day it becomes that day, for that invoice alone, and otherwise it changes no figure. An uncounted invoice stays uncounted. No bill is safe by rule 1 with a promise that wouldn't be without it.
20. A promise is *in time* for a bill if its day is before the bill's and hasn't passed, and *too late* if it's on or after the bill's.
21. A disputed invoice is still owed, but is never counted on. It doesn't stretch that customer's other invoices, and clearing it or writing it off leaves their history and write-off alone.
22. What's promised in time is judged as if each came on its promised day, or its due date if that's later. If that would cover a Clash, nobody else is listed on its behalf. Otherwise it may ask for invoices that are due before its day and aren't counted on for it. It keeps to the first of these groups that would cover it if paid the day before, and so does “would do instead”: those promised in time, and any counted ones that aren't promised too late; all of them.
23. A card that's promised in time for its bill moves to the end, under “Promised”, even if it's in dispute. Any other card says if its promise is too late or hasn't come. Every card says if it's in dispute. If what's promised in time would cover the headline's Clash, the headline says that it's been promised.
24. The share for tax is a whole number of percent from 0 to 50, and empty means 0. It's 0 in the example, in empty books and in older books. With a share of 0, it changes no figure or verdict.
25. That share of a payment goes into the tax pot, to within a penny, and the rest is hers to spend. It goes by the share that's set when she enters the payment, and applies to a disputed invoice too, and when she's overdrawn. The invoice goes down by the whole payment.
26. Setting the share never moves money that she already has, and no share is taken from a correction.
27. The plan splits each invoice just as paying it would. Its share can pay tax from the day after it's expected, and never pays anything else. Nor does it make up for spending money that earlier tax has taken.
28. A call asks for all that's left of an invoice, but only what could go on the bill counts towards covering it.
29. A bill may be shorter because a share comes too late for earlier tax. If rule 22's calls wouldn't cover it, each earlier tax bill that the pot may not pay asks for the invoices that are due before it and aren't counted on for it. That keeps rule 14. If prompt payers would cover the bill, it's a Clash and asks as a Short bill does. If the promises would, but only through their shares, it's such a Clash too, and it and the tax ask only for what's promised in time for them.
30. While the books on screen aren't saved, every screen warns of it, and the footer doesn't say that they're saved. Only the untouched example goes unsaved without a warning. She can go on working, a copy has all her changes, and so does the next save that succeeds.
31. Names that differ only in capitals, in the number or kind of spaces between words, or in straight and curly apostrophes, are one customer's. No edit makes a second customer of one name. Any other difference makes a new customer, with no history: “Pat OBrien” isn't “Pat O'Brien”.
32. Books that already have two customers of one name keep both, and both can be edited, though neither can be given the other's exact spelling. There an exact spelling wins, and otherwise the first does. An invoice stays with its customer unless she changes the name.
33. Undo reaches every change, until the page is reloaded or another tab saves. A slide is one step, and so is holding a key down. Separate presses are separate steps.
34. In a light or dark high-contrast theme, the chart keeps all its marks, bars and days, in the theme's colours. Safe days are solid, striped days are striped, and unsafe days are a thin line.

And in the details:

- A bill is as short as the spending money is overdrawn at the end of its day, with every customer at their slowest. Tax is never short while the pot has paid all the tax so far in full.
- A day on which the chosen bill is safe but leaves another shorter is striped. The bill is Risky there, and its sentence names the first bill that it leaves shorter, wages first within a day. When it isn't chosen it shows as Safe, by rule 1.
- If no day is safe, the least risky is the earliest striped day that puts the first uncovered bill off longest. It's offered only if the first uncovered bill then falls later than it does now. Otherwise the page says “No day is safe yet”.
- The share is rounded to the nearest penny on an invoice's running total, so its parts put by just what the whole would.
- Money pays for bills from the day after it's expected. Once it's recorded or marked paid, it counts at once.
- A write-off isn't a payment. It doesn't change how late a customer usually is, count towards their three payments, or change when rule 8 stops counting an invoice. Deleting or re-dating an invoice is for mistakes in typing, and forgets how late it was.
- The words on a customer's habits mention a write-off, and say when they have fewer than three payments.
- “Record a payment” is a box to tick, and Save records it along with the rest of the form, as one step for Undo. So it goes by an amount, due date, customer or dispute that's changed at the same time. If any part is refused, nothing is saved.
- “Write off” goes by the saved invoice, so it's disabled while there's a payment or a change of dispute that isn't saved.
- Payments, a promise and a dispute stay with an invoice when it's edited, even if it's given to another customer.
- Apart from rule 23, calls go in the order of their bills, and an invoice is listed once, for the first bill that asks for it. A call is “to cover” a Clash, and “towards” a Short bill or one that asks as a Short bill does. One for earlier tax is “so that its share can go towards” that. “No call would be enough” shows only when nobody is listed.
- If all that the headline's Short bill asks for would cover it, the headline says to ask for what's due that day to come early. It offers “See whom to ring” if its bill asks for any invoice, unless the screen is wide enough to have the calls alongside.
- Bills that draw on the spending money on one day are covered together or not at all.
- A bill whose day has passed counts as due today, until it's marked paid.
- A bill that repeats is entered for the nine weeks, and keeps coming as the days pass. Bills beyond those weeks get no verdict, and rule 15 doesn't mention those that aren't entered yet.
- Paid bills aren't remembered, so a series' count of entered bills in a copy is believed. Raising it there by hand skips paydays, and lowering it enters them twice. Nothing on the page does either.
- “The later ones” go by due date, and not by where a bill has been moved. They can't be changed from a bill that's been re-dated beyond one that isn't entered yet.
- If the money, a bill, an invoice or a customer changes while its form is open, as it may in another tab, that form won't save it, record anything about it, delete it or write it off. She has to open it again.
- A phone number gets a button to ring it only if it's one plain number. Anything else is shown as it was typed.
- The books are saved in Stet's `:unsent` area, which outlasts a killed browser. They're copied to `:local`, where earlier releases keep them, and read from there only if the first has none that can be read. An earlier release doesn't know about write-offs, payments, promises, disputes or the share for tax, and drops them if it saves. It takes what's left of an invoice for the whole, so it counts no money twice, but it does count on one that's in dispute or promised late.
- If another tab saves while this one has refused changes, neither erases the other's work. This one goes on warning, and can't save until she undoes those changes or reloads. To keep them, she downloads a copy first, and opens it afterwards.
- An overdraft is never counted on. Sums are in pounds, up to £9,999,999.99 each, and dates run from 2000 to 2099.

## Its limits

**Tax and its share**

- The plan allows for the share of payments that haven't come yet, by rules 27 to 29. Otherwise wages could show as safe on money that's bound for the pot.
- Tax that a share would pay in full still shows as Short or a Clash, if the pot ran out on earlier tax and she's overdrawn that day. A share that came early would go on the earlier tax.
- A promise can take the stripes off a day for a tax bill, and so turn it from Risky to Safe. That's when it puts a share off past earlier tax, so that the share pays the chosen bill. The later bill is no less short.
- Rule 29's Clash gives its whole shortfall in the sentence about shares, even if part of that is just an invoice being late. It names no job, though the cards do.

**What the page leaves unsaid**

- A promise to pay early counts only from the due date. If that's after a bill's day, the bill gets no card for it, and the page may say “No call would be enough”. If it's on a Short bill's day, the card is under “Promised”, but the headline still says to ask.
- “Not counted yet” leaves out a repeating bill that's just past the chart, since it isn't entered yet.
- The Bills list doesn't show which series are still going. A bill of one that has ended still says “repeats”. Deleting all of a series' entered bills, without the later ones, leaves nothing to edit until the next one turns up.
- A Clash names invoices by their jobs alone, so two that are called “mowing” read alike, and it names them all. Twenty or thirty can fill most of a small phone's screen.

**The books**

- A misspelt name makes a new customer, unless rule 31 covers the difference. The only sign is the form's “No payments yet”, and two customers can't be merged.
- Saved books that can't be read are kept under `books.unread`, but the page can't download them, and its warning goes with her next change.
- A copy's count of entered paydays is believed, and going back to an earlier release loses the share for tax and more, with no warning. The details above cover both. A tab that's left open on an earlier release may fail to save without saying so.
- There's no limit on their size, but large books are slow. A move takes under a second with 250 bills and 100 invoices, and 5 to 9 seconds with 600 and 300.

## What's proved

These hold whenever the code gives an answer, and doesn't stop as it would if a sum overflowed. The files are in site/src.

**What's safe**

- There's enough for a safe bill and for every bill before it, so long as each counted invoice arrives by its latest day. Wages and suppliers need nothing from the pot or from a share that's bound for it, and no tax needs a share that comes after it (promises.stet).
- If the spending money would pay every bill, they're all safe (promises.stet).
- The forecast has the books' money, every bill and each invoice just once, and each invoice is stretched by its own customer's habits (books.stet). The list of planned bills leaves out none in the nine weeks (forecast.stet).
- An invoice is stretched by the longest of these: its customer's slowest payment, their most overdue undisputed invoice, their write-off, and 30 days if they have fewer than three payments. That gives its latest day, unless it's promised for a later one (customers.stet).
- An invoice is left uncounted just when it's in dispute, or is already later than its customer's slowest payment. With no payments, that's 30 days (customers.stet).
- No invoice from a customer with fewer than three payments is counted on before it's 30 days late (promises.stet).
- With a share of 0, a payment is all hers to spend. Invoices then count in full towards what's left each day, how short a bill is, and what covers a clash (share_promises.stet).
- A bill that's safe by rule 1 would still be safe without any one promise, and a disputed invoice is never counted on (news_promises.stet).
- On the day that a debt is written off, her money is the same, no other invoice is counted sooner or newly counted, and no bill becomes safe by rule 1 (write_off_promises.stet).
- The bills that are found just past the chart are exactly those whose day is in the next 28, largest first and then by day (forecast.stet).
- A bill that repeats is entered once for each of its days up to the end of the nine weeks, and for no other day. One that's been entered doesn't come again (regulars.stet, books.stet). The page never makes a forecast before they're all entered, and that part rests on Stet's experimental model of a page.

**Every edit of the books,** including one that's added to `Books` later as an `edit self` method (books.stet)

- No two bills share an id, nor two customers, two invoices or two repeating payments, and the next id isn't in use (ids.stet).
- The pot goes down only when she corrects it or pays a tax bill. It goes up only when she corrects it, or a customer pays while there's a share. The share changes only with a correction. The spending money changes only when she corrects it, marks something paid or records a payment.
- Wages keep their day, and no bill changes its kind. A bill leaves the books only by being paid or deleted.
- No customer comes by a name that another has. Which spellings count as one name is only tested (names.stet).
- A customer's write-off changes only when she writes off a debt, clears it or deletes a customer.

Entering the repeating bills keeps these rules too.

**Particular edits** (books.stet, bills.stet, cash.stet)

- Paying a bill takes exactly its amount, and removes just that bill.
- Setting the share moves no money (share_promises.stet). That the form hands back the two figures as they were is only tested.
- A payment's two parts add up to its amount, and it takes just that off its invoice. Neither part is negative, and the pot's is less than a penny from the exact share. It's refused just when it's more than is left or on a future day. Marking an invoice paid does the same with all that's left. The history changes only when an undisputed invoice is cleared, by one entry for the latest of its payments' days.
- Paying what's left in any parts, in any order and at one share, leaves her spending money, her pot and every customer just as paying it at once on the latest part's day does (news_promises.stet).
- Adding, editing or deleting an invoice changes the total that she's owed by just that invoice's amounts. One that's added or edited has the due date and the customer that were given. An edit keeps its payments, promise and dispute, and is refused just when the whole wouldn't exceed what's been paid.
- An edited invoice stays with its customer if their name is spelt as it was. A name finds a customer just when one has it, and one who's spelt that way if there is one. That it's otherwise the first is only tested.
- Adding a customer is refused just when the name is taken. Editing one is refused only for another's name, and never for the spelling that they already have.
- Setting a promise or a dispute changes nothing else about any customer or invoice. A promise is refused just when it's new and its day has passed.
- Writing off removes just that invoice, and only if it's overdue. It keeps that customer's worst write-off, or leaves it alone if the invoice was in dispute, and changes no history. Clearing a write-off changes nothing else about any customer.
- A move puts that bill on the day asked for, unless it's wages, and changes nothing else in the books. The bill is then counted in full from that day, and not before (move_promises.stet).
- “Do the same to the later ones” gives the amount to, or deletes, just the bills of that series that are due later, entered or not. It changes no date. It's refused just when one that isn't entered yet is due by the chosen bill's date.

**The advice**

- A day is judged safe for a bill just when the bill is safe there, and no bill in the nine weeks is shorter than it would be without it. So none of them loses its safety either. The bill that's found to be left shorter is the first such, wages first within a day (moving.stet).
- The first safe day and the least risky day are the ones that the rules above describe (moving.stet). Moving a bill to either leaves no bill in the nine weeks shorter than it was (move_promises.stet).
- Having less money, to spend or in the pot, never turns a day safe at the same share (move_promises.stet).
- The invoices that a clash names are due before the bill and aren't counted on for it, and none is named twice. If they're paid before its day, they cover it, even with their shares put by. One that “would do instead” is enough by itself (clashes.stet, call_promises.stet).
- A bill is called Short only if it would be with every invoice paid on time, and by the sum that's given. Rule 29's Clash names no invoice, and would be covered if everyone paid on time (clashes.stet).
- A clash that names invoices keeps to those promised in time, or else to the first of rule 22's groups, if they'd cover it when paid on the day before the bill (clashes.stet).
- A bill that isn't covered is found to have been promised its money just when the promises would cover it, by rule 22. Anyone who's listed without a promise in time is there for a bill that they wouldn't cover, or for tax before one (call_promises.stet). That the headline then says so is only tested.
- The promised calls come last, and putting them there loses no call (clashes.stet).
- A Short bill asks for just the invoices that rule 13 gives, in that order (clashes.stet).
- The calls list just the invoices that bills in the nine weeks ask for, each once and in time for its bill. A call is “to cover” its bill only when that's a Clash that names it (clashes.stet). That tax asks for a share only when a later bill needs it, by rule 29, is only tested.
- If everyone listed pays by the day asked, and the rest by their latest, no bill in the nine weeks is shorter than if every customer had paid on time (call_promises.stet).
- The function that starts empty, loads the example or opens a copy is called only after a yes (app.stet). This proof rests on the model of a page too.

**Where the proofs stop**

- They don't say that a button makes the right edit, or that a view draws the right answer. A new button could replace the books through `state.change` without asking.
- They don't cover saving, or the warning that a save was refused. Those are only tested.
- The proofs about promises and write-offs go by rule 1, and not by green and striped days. A promise can turn a striped day green for a tax bill, as the limits above say.
- With a share, it's proved whether a bill is covered and how short it is. How much is left to spend when she isn't short is only tested.
- They don't say that she's asked to make as few calls as possible. Nor do they give the calls' order, except that promised ones come last.
- Undo, Redo, a copy, the example, starting empty and another tab replace the books whole. The ids are still unique then, but the rules about edits don't apply.
- Saved books say how many bills of each series have been entered, and that's believed.

## What's checked as it runs

- Each time that saved books or a copy are read, their ids, next id, amounts, share and dates are checked, that no invoice's whole sum is over the limit, and that no wages have been moved. Books that fail aren't used or repaired. A copy is refused. For saved books the page says so and shows the example, and its next save keeps their text under `books.unread`.
- A sum that overflows, or a date that leaves its range, stops that action and doesn't give a wrong figure.

## What's only tested

- On generated plans, with and without a share: that the forecast agrees with living through the days one at a time, that each day is rightly striped or not by that reckoning, and that the calls settle every clash if they're answered.
- On generated bookkeeping: that the books agree with a plain list over months, with its payments, shares, promises, disputes, histories and latest days, and read back after each save (months.tests). Also that a repeating bill keeps its id as the days pass, and that neither a write-off nor a promise turns a day safe for a chosen supplier's bill.
- On generated plans with tax and promises: that nobody else is listed for a bill that the promises would cover. On generated names: that each is one customer's, however it's typed.
- On drawn sessions in the page: that the books on screen are those that a reload finds, or else it warns, and that Undo goes back through 1,100 presses and held keys, one at a time.
- By a script that reads Chromium's pixels in a light and a dark high-contrast theme: that every kind of shape on the example's Plan shows, and that the words on each screen stand out (test/high_contrast.mjs). It emulates those themes, and they haven't been tried on Windows.
- By examples: which invoices are drawn and which is asked for first, that a clash picks from the whole of its group, whether what a Short bill asks for would cover it, that older books open, reading what's typed, and the wording.
- By page tests: what the page draws and does. They read back its figures and lists, measure the marks and bars in Chromium, and try interrupted slides, mistakes in forms, forms left open, Undo, two tabs, full storage, look-alike customers, copies, small screens and the keyboard's focus.

The tests check where the books are saved. Killing the browser has only been tried by hand. Nobody has yet tried it in real sunlight, or with a screen reader.

## Stet's parts

The page uses the starter's look, data_table, undo, uploads, icons, and the dialog, toasts, tabs, tooltips, shortcuts and combobox widgets. It leaves these:

- sortable and range_slider, since a bill slides to one day, and not to a place in a list or over a range.
- zoomable and panes, since the nine weeks are meant to be seen whole, and a drag there moves a bill.
- MultiSelect, for a customer's history, since that's a list in which the same number may come twice.
