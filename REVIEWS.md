# Reviews

## 8 January 2027, of 6e09da8

I tried the built page in Chromium, with a mouse, keys and touch. Today is Monday 1 March 2027 in the cases below.

- 400 random books, with shares, part payments, promises and disputes, against a day-by-day model of my own. It agreed on every Safe, Clash and Short, each day's money left, the headline's shortfall, and rule 14. None of them had a rule 29 Clash in the headline, so I built those by hand.
- Odd shares, sums, names and half-typed dates; double clicks and taps; two tabs with a form open; Undo after starting empty; three time zones; midnight; half a year away; a small phone; and a killed browser. None went wrong.
- Storage that's full or blocked, the release before this one, and each gap that README.md names.

### Bugs

**1. When the browser won't save, her changes are lost with no warning.**

- Input: in the example, press “Move to first safe day”. Fill the site's localStorage. Add a supplier's bill of £2,000, due today, and reload.
- Right: the page says that the bill wasn't saved, so that she can download a copy. It promises “Your books are saved in this browser”.
- Seen: the bill and its Clash appear, with no warning, and that promise stays on the screen. After the reload the bill has gone, and the headline says “Every bill is safe up to Sunday 2 May.”
- With Chromium set to block site data, the same steps give no warning either, and the reload loses both changes.
- In a page test: press “A day later”, call `tab.set_storage_full(true)`, and mark the orchard job paid. It says “Added £4,200 from Margaret Ashby to your money.” and shows £8,100. After a reload she has £3,900.

Bugs 2 and 3 start from these books. She has £300, an empty pot and a share of 20. VAT of £300 is due on 3 March, and wages of £950 on 12 March. Okafor, a new customer, owes £1,000 for the hedge, due today and promised by 2 March. Marking that paid makes every bill safe, with £50 to spare.

**2. A Clash asks for a disputed debt, though a promised invoice would cover it.**

- Input: those books, and Varley owes £2,000 for the wall, due on 1 December 2026 and in dispute.
- Right: it asks for the hedge. Rule 22 keeps to what's promised in time if that would cover the bill, and the hedge does when it's paid on the day promised.
- Seen: “Next Friday’s wages need the wall paid by next Thursday.” The only card is Varley's, and neither it nor the headline mentions the hedge. If rule 22 means “would cover it even if paid on the day before the bill”, then it's the rule that should say so.

**3. Rule 29's Clash doesn't say that its money has been promised.**

- Input: just those books.
- Right: by rule 23, the headline adds “That’s been promised, but isn’t in yet.” The hedge is all that it asks for, and the only card is under “Promised”.
- Seen: “Next Friday’s wages need customers to pay in time for the tax before then. A share that comes after a tax bill can’t pay it, so you could be £950 short.” That's word for word what it says with no promise.

### For the owner to decide

README.md names the gaps behind the first five.

1. **Should the headline mention a repeating bill that's just past the chart?** With £16,000, and £3,450 of paving and a monthly loan of £6,000 both due on 3 March, it says that every bill is safe and has no “Not counted yet” line. The next day, the loan on 3 May is £5,450 Short. Rule 15 would have named a one-off bill.
2. **Should going back to an earlier release lose the share?** I set it to 20, moved a bill in the release before this one, and came back to a share of 0 with no warning. A tab left open on that release didn't drop the share, but its own change wasn't saved, and it didn't always say so.
3. **Should tax be Short when the pot pays all of it?** She has £0, an empty pot and a share of 20. PAYE of £100 is due on 3 March, wages of £2,000 on the 5th and VAT of £150 on the 10th. £1,000 is due today, and is expected by the 6th. The VAT “would leave you £1,250 short”, above sums that say “The tax pot pays £150 of tax by then.”
4. **Should bad news turn a tax bill from Risky to Safe?** She has £100, an empty pot and a share of 20. VAT of £100 is due on 6 March, PAYE of £10 on the 10th and wages of £900 on the 21st. £500 is due today, and is expected by the 4th. A promise for the 8th gives the chosen PAYE a tick, while the wages' worst case goes from £410 short to £500.
5. **Should a copy's count of entered paydays be believed?** Books whose count had been raised from 1 to 9 by hand showed one of nine weekly wages, and said that every bill was safe.
6. **Should rule 29's Clash blame the share for the whole shortfall?** In bug 3, £800 of the £950 is simply the hedge being late for the wages, and the headline doesn't name the job.
7. **How large may her books get?** A move took 0.15 s with 100 bills and 50 invoices, and under 1 s with 250 and 100. With 600 and 300 it took 5 s, or 9 s with a share, and with 1,000 and 300 it took 14 s or 20 s.

## 8 January 2027, of abacb79

The code is as it was for the review above, so its three bugs stand. I looked where it didn't, in the built page in Chromium. Today is again Monday 1 March 2027.

- 600 random books, choosing each of their 2,552 bills in turn, against a day-by-day model of my own. It agreed on every green and striped day, the first safe and least risky days, rule 7, the sums panel and the warning on late tax. What each Clash named did cover it, and so did each “would do instead”.
- A frozen tab and one reached by Back, while another saved; taps on the rail; sorting and paging the lists; copies that were cut short, doubled or opened twice; control characters in names; five other locales; bills in 2099; and ten years away. None went wrong.
- Names that look alike, long runs of Undo, ending a series, damaged books, promises to pay early, dark and high-contrast modes, and many small invoices on a phone.

### Bugs

**1. A stray space makes a second customer of the same name, and a Clash shows as Safe.**

- Input: she has £0, and wages of £1,860 on 9 April. Pat O'Brien has paid 55, 60 and 58 days late. Add an invoice of £2,000 for the wall, due today, and type the customer's name with two spaces after “Pat”.
- Right: it's Pat's invoice, so by rule 1, “The wages on Friday 9 April need the wall paid by Thursday 8 April.” That's what it says with one space.
- Seen: “Every bill is safe up to Sunday 2 May.” Customers lists “Pat O'Brien” twice, and the names look exactly alike. The form offers no match, and its only hint is the small “No payments yet, so taken to be up to 30 days late.”
- A curly apostrophe, as in “Pat O’Brien”, gives the same Safe and a second customer. There the form does offer the first one, if she picks it.

**2. Undo runs out with no warning, and books that she replaced can't be got back.**

- Input: start empty, and enter £1,234 and a bill. Load the example. On the paving's marker, hold the right arrow key until the end of the chart, then the left, and do both again. Undo as far as it goes.
- Right: her books come back. README.md says that Undo takes back a change “until the page is reloaded or another tab saves”, and neither has happened.
- Seen: Undo stops after 200 presses, still in the example, and her bill is nowhere in localStorage. Each day that the key passes over takes one Undo. With three sweeps, her books do come back, after 185 presses.
- A payment is stranded in the same way, though by rule 16 only Undo takes one back.

**3. In a high-contrast theme, the chart doesn't show clashes or safe days.**

- Input: the example, with Chromium emulating `forced-colors: active`, as a Windows contrast theme sets it.
- Right: SPEC.md has the page mark each clash, and be readable in glare. README.md has green and striped days on the chosen bill's band.
- Seen: in the light theme, the Clash marks on Friday's wages and the plant order are blank, while ticks and the other marks show. In both light and dark, the paving's band has no green, stripes or red line, and the bars of money left are gone. The headline, the calls and the Bills list still say it in words.

### For the owner to decide

1. **Should a promise to pay early be mentioned?** She has £0, and wages of £1,860 on 5 March. Varley (5, 3, 4) owes £2,000, due on the 8th, and she records his promise for the 3rd. The page still says “No call would be enough” and “Move a bill, or find more money”, and has no card for him. That follows rules 13 and 22. If it's due on the 5th, he's under “Promised”, but the headline still tells her to ask.
2. **Should she be able to get damaged books out?** With the saved text cut short, the page warns and shows the example. One press of “A day later” removes the warning for good. The text is kept under `books.unread`, as README.md says, but nothing on the page mentions it or downloads it.
3. **Should the Bills list show which series are still going?** Delete April's van lease with the later ones, and March's still says “repeats”, though it doesn't. Delete both without the tick, and the list has no van lease to edit or end, yet May's turns up on 14 March.
4. **How should a Clash name many small jobs?** With three customers who each owe for “mowing”, it says “Friday’s wages need the mowing paid by Thursday” and “The mowing or the mowing would do instead”, and no band names its customer. A bill that needs 20 jobs such as “mowing at 1 Church Lane” lists them all, and its panel then covers two thirds of a 360 by 640 screen. With 30 it covers nine tenths.
