# Reviews

Bugs 1, 3 and 4 have since been fixed, and so have the owner's cases 1 and 2. In bug 5, numbering the bag no longer changes anything, but the first move gets its remark as soon as the later correction changes its bag's amount. Bug 2 and the owner's other cases are still open.

## 9 January 2027, of commit 68f5ef6

I drove the built page in Chromium, and found two bugs. In the cases below, each drawer that's used holds 12 R100 notes, and anything not named is zero.

### Bugs

**1. Adding the second of two bags with one number and amount can still be suggested.** Sipho's till has sales of R4 200 and lists bag "a7" of R1 500, so it's R1 500 short. Enter bag "A7" of R1 500 in the safe twice, and tick.

- *Right:* no suggestion. The owner answered "don't suggest adding the second of two bags with one number and amount", and README.md says so under "Checking the safe". The page itself takes "a7" and "A7" for one number, when it pairs them and when it warns.
- *Seen:* Explain offers "Add bag A7, R1 500.00", as Likely. Once that's accepted, the till lists the bag twice, the slip says that the safe agrees and that there's no unexplained difference, and By cashier has "Sipho, 1, Balanced". The warnings of a repeated number do stay.
- It's the same if the till lists "A7" and the safe has "A7" and "a7". It also happens with no letters at all, if the till lists an unnumbered bag of R1 500 and the safe has bag 43 of R1 500 twice. With "A7" in all three places, nothing is suggested.

**2. If the browser refuses to read the closed days, Past days shows none and gives no warning.** Close a day, and reload with IndexedDB failing to open. I caused that with a script in the browser, and didn't see it happen by itself.

- *Right:* a warning that closed days couldn't be read. README.md and the ticket promise one for a slip that can't be read.
- *Seen:* only "When you close a day, its slip is kept here", as on a first visit, and no By cashier. It was the same half a minute later. Nothing was lost, and the day was back after a normal reload.

### For the owner to decide

Each of these looks deliberate, or is a gap that README.md names. I saw each, and each could hurt.

1. **An idle till's float is reported as a shortage, and then forgotten.** Close a day with two tills, and use only Till 1 the next day. Till 2's R1 000 was never touched, but the day is R1 000.00 short, and By cashier leads with "No name, 1, R1 000.00 short". The question before closing says just "Not counted yet". The day after, Till 2's opening float is R0.
2. **Going back two days destroys the later one.** Close 4 and 5 January, reopen the 5th, and then reopen the 4th. The 5th's slip and figures are gone, and Undo is off. The question does say that what's on the form will be lost, but not that it's the only copy of a day that had been closed.
3. **A bag that's listed twice can still be moved to cover a real loss.** Two tills each have sales of R2 700, and the safe is unchecked. Till 1 lists R1 500 twice, as "A7" and "a7", or with no numbers. Till 2 is R1 500 short. The top suggestion moves one entry to Till 2, so that both balance. With no numbers, the day then closes on "Every drawer balances" and "The safe wasn't checked", and banks both.
4. **Accepting and taking straight back can change the safe's totals.** Two tills each have sales of R1 700. Till 1 lists an unnumbered bag and then bag 43, and the checked safe has an unnumbered bag and then bag 44, all of R500. Bag 43 is missing and bag 44 is unlisted. Accept moving the unnumbered bag, and take that back. The safe now "agrees with the tills", with the same bags on each list.
5. **A second slip that's just like the first replaces it, with no warning.** Close 4 January with Sipho R20 short, enter the same date and figures again, and close. There's one slip, and the row is "Sipho, 1, R20.00 short". README.md says that both slips of a date count, but this is also how a closing that was cut short gets filed only once.
6. **One cashier can have two rows that look the same.** "Mary Ann" with one space and with two are two people. So are "O'Neil" with a straight apostrophe and with a curly one.

### What else I tried

- **Figures.** 110 random days, with 68 suggestions accepted and some taken back, against a separate model of the totals, pairing, floats, deposit and By cashier. All agreed. They had odd names, look-alike bags, floats from R0 to R20 000, and months on both sides of a new year.
- **Entry.** Odd amounts and sums, dates typed key by key, a double click on Take back, and leaving a half-typed field by mouse and by touch. Also the print layout with 40 tills.
- **Saving.** A day closed by an earlier version, a slip that doesn't add up, a failed save and its retry, and 36 kills of the browser while closing or reopening. No day was lost. A kill in the first 30 ms or so can leave a day both filed and open.
- **Two tabs.** By cashier follows another tab's closing. Two tabs that close one day within 2 ms can file it twice, which no hand could do. From 5 ms apart, it was filed once.
- **Size.** With 99 tills of 99 bags and a checked safe, an entry took about 3 s. With 1 825 closed days, a reload and Past days took about 1 s.

## 9 January 2027, a second review, of commit 6f4a5da

I looked where the review above didn't, and found three more bugs, each seen in the built page in Chromium. None changes the total deposit. The numbers carry on from those above. Again each drawer holds 12 R100 notes unless it says otherwise, and anything not named is zero.

### Bugs

**3. Entering any other slot makes a corrected count look tampered with.** A till has sales of R1 300. Accept "Count out by one", which is "R100 notes: 12 → 13". Then enter one 10c coin that had been overlooked.

- *Right:* no remark, and Take back returns the R100 notes to 12 and leaves the coin. The drawer still has 13, the only figure that the correction named. README.md says that a correction can be taken back "as long as the tills still hold what it put there", and calls that proved.
- *Seen:* Take back is refused. The slip, and the closed one under Past days, says "R100 notes: 12 → 13. Its figures have been changed again since." That's untrue, and it's the remark that the owner has said reads as tampering.
- Ruling out goes wrong in the same way. Give the drawer one R10 note too, with sales of R1 310, and tick the empty safe. Rule out "R100 notes: 12 → 13", and then recount the R10 note as two R5 coins. The same change is offered again, while it's still listed under Ruled out. README.md calls it proved that, once the safe is checked, no change comes back after it's ruled out.

**4. Take back can change the amount of the wrong bag.** A till has sales of R4 200 and lists two unnumbered bags, R1 050 and below it R1 500. Accept "Change unnumbered bag: R1 050.00 → R1 500.00", which changes the top row. Number the top bag 58 and the other 59, and take the correction back.

- *Right:* bag 58 is R1 050 and bag 59 is R1 500, as they were entered. README.md says that numbering doesn't change a correction, and that Take back returns the bag with its number. Its rule for look-alikes doesn't excuse this: it says that a correction's bag joins the bottom of the list, but this one stayed on top.
- *Seen:* with no warning, the slip banks bag 58 at R1 500.00 and bag 59 at R1 050.00, so both lines are wrong. Checking the safe with the true amounts then gives a R450 shortage and a R450 surplus.
- If bag 58 is typed back to R1 050 by hand instead, the slip still lists the correction with no remark, though it has been undone.

**5. Numbering a bag can still mark a correction as changed.** This one is rare. Till 1 has sales of R3 750 and no bags. Till 2 has sales of R1 200 and two unnumbered bags of R1 500. Accept moving each to Till 1, and then "R1 500.00 → R1 050.00" there. Both tills balance, and no correction has a remark. Number Till 1's R1 500 bag 59.

- *Right:* still no remark, since "giving an unnumbered bag its number doesn't change a correction". README.md leaves this case out of the proof, but not out of the rule.
- *Seen:* the slip says of the first move, "Its figures have been changed again since."

### For the owner to decide

7. **The float banks small coins that it's then low on, when the amount doesn't need that.** A drawer has 40 of everything, but 14 20c coins. For an Everyday float of R1 000 it leaves 10 of them, banks 4, and says "Running low on 20c. Get change before opening." Leaving all 14, and eight fewer 10c coins, is also exactly R1 000 and low on nothing. README.md only says that these coins may be banked "to make the amount exact". About 1 in 25 of my random drawers with that float had enough of a coin, and was needlessly left low on it.
8. **A bag that's recorded against an idle till isn't found, and the only suggestion banks it twice.** Till 1 has sales of R2 700 and no bag. Till 2 sold nothing, holds just its R1 000 opening float, and lists Till 1's bag 43 of R1 500. A till with no sales gets no suggestions, so the only card is "Transfer not written down". Accepting it raises the deposit from R1 700 to R3 200. The slip does state a R1 500 surplus, but the question before closing says only "Till 2: No sales entered" and that the safe wasn't checked. With bag 43 in a checked safe instead, Explain says "No other mistake fits".
9. **A narrow slip names no cashier.** On a phone, and in the print layout at the width of A5, the Drawers table has no Cashier or Retained column. So the slip doesn't say who was short.
10. **On a screen 320 pixels wide, the safe's bag numbers can't be read.** The field shows less than one digit. At 360, four digits fit.

### What else I tried

- **Corrections.** 60 000 random runs of accepting the form's own suggestions, numbering look-alike bags and taking back, in a scratch test. Three showed bug 5. Every correction could be taken back, latest first, and each till then had its first difference.
- **Floats.** 2 970 random drawers, over all three mixes, read from the Float screen. Each added up, none was over its amount, and none banked a note or a coin of R1 or more that it was low on.
- **Upgrades.** An open form with a correction, and a closed day, from each of three earlier builds. All read back with the same figures. A tab that still ran the old build was refused its save, and erased nothing.
- **Entry.** Holding Enter on Accept, double clicks on it and on its question, closing with a half-typed seal, impossible dates, names such as `__proto__`, a saved form cut short, and coming Back to the page after another tab had closed the day. Also three time zones, dark mode, and sorting 30 past days.
- **Many suggestions.** With a checked safe full of bags that no till lists, an entry took 0.1 s for 12 tills and 96 bags, and 6 s for 40 tills and 600 bags, which gave 24 000 cards. Floats of R20 000 for 99 tills took 4 s.
