# Reviews

## 8 January 2027, of 6e09da8

I tried the built page in Chromium, with a mouse, keys and touch. Today is Monday 1 March 2027 in the cases below.

- 400 random books, with shares, part payments, promises and disputes, against a day-by-day model of my own. It agreed on every Safe, Clash and Short, each day's money left, the headline's shortfall, and rule 14. None of them had a rule 29 Clash in the headline, so I built those by hand.
- Odd shares, sums, names and half-typed dates; double clicks and taps; two tabs with a form open; Undo after starting empty; three time zones; midnight; half a year away; a small phone; and a killed browser. None went wrong.
- Storage that's full or blocked, the release before this one, and each gap that README.md names.

### Bugs

**1. When the browser won't save, her changes are lost with no warning.**

- Input: in the example, press “Move to first safe day”. Fill the site's localStorage. Add a supplier's bill of £2,000, due today, and reload.
- Right: the page says that the bill wasn't saved, so that she can download a copy. It promises “Your books are saved in this browser”.
- Seen: the bill and its Clash appear, with no warning, and that promise stays on the screen. After the reload the bill has gone, and the headline says “Every bill is safe up to Sunday 2 May.”
- With Chromium set to block site data, the same steps give no warning either, and the reload loses both changes.
- In a page test: press “A day later”, call `tab.set_storage_full(true)`, and mark the orchard job paid. It says “Added £4,200 from Margaret Ashby to your money.” and shows £8,100. After a reload she has £3,900.

Bugs 2 and 3 start from these books. She has £300, an empty pot and a share of 20. VAT of £300 is due on 3 March, and wages of £950 on 12 March. Okafor, a new customer, owes £1,000 for the hedge, due today and promised by 2 March. Marking that paid makes every bill safe, with £50 to spare.

**2. A Clash asks for a disputed debt, though a promised invoice would cover it.**

- Input: those books, and Varley owes £2,000 for the wall, due on 1 December 2026 and in dispute.
- Right: it asks for the hedge. Rule 22 keeps to what's promised in time if that would cover the bill, and the hedge does when it's paid on the day promised.
- Seen: “Next Friday’s wages need the wall paid by next Thursday.” The only card is Varley's, and neither it nor the headline mentions the hedge. If rule 22 means “would cover it even if paid on the day before the bill”, then it's the rule that should say so.

**3. Rule 29's Clash doesn't say that its money has been promised.**

- Input: just those books.
- Right: by rule 23, the headline adds “That’s been promised, but isn’t in yet.” The hedge is all that it asks for, and the only card is under “Promised”.
- Seen: “Next Friday’s wages need customers to pay in time for the tax before then. A share that comes after a tax bill can’t pay it, so you could be £950 short.” That's word for word what it says with no promise.

### For the owner to decide

README.md names the gaps behind the first five.

1. **Should the headline mention a repeating bill that's just past the chart?** With £16,000, and £3,450 of paving and a monthly loan of £6,000 both due on 3 March, it says that every bill is safe and has no “Not counted yet” line. The next day, the loan on 3 May is £5,450 Short. Rule 15 would have named a one-off bill.
2. **Should going back to an earlier release lose the share?** I set it to 20, moved a bill in the release before this one, and came back to a share of 0 with no warning. A tab left open on that release didn't drop the share, but its own change wasn't saved, and it didn't always say so.
3. **Should tax be Short when the pot pays all of it?** She has £0, an empty pot and a share of 20. PAYE of £100 is due on 3 March, wages of £2,000 on the 5th and VAT of £150 on the 10th. £1,000 is due today, and is expected by the 6th. The VAT “would leave you £1,250 short”, above sums that say “The tax pot pays £150 of tax by then.”
4. **Should bad news turn a tax bill from Risky to Safe?** She has £100, an empty pot and a share of 20. VAT of £100 is due on 6 March, PAYE of £10 on the 10th and wages of £900 on the 21st. £500 is due today, and is expected by the 4th. A promise for the 8th gives the chosen PAYE a tick, while the wages' worst case goes from £410 short to £500.
5. **Should a copy's count of entered paydays be believed?** Books whose count had been raised from 1 to 9 by hand showed one of nine weekly wages, and said that every bill was safe.
6. **Should rule 29's Clash blame the share for the whole shortfall?** In bug 3, £800 of the £950 is simply the hedge being late for the wages, and the headline doesn't name the job.
7. **How large may her books get?** A move took 0.15 s with 100 bills and 50 invoices, and under 1 s with 250 and 100. With 600 and 300 it took 5 s, or 9 s with a share, and with 1,000 and 300 it took 14 s or 20 s.
