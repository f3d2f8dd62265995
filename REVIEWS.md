# Reviews

## 9 January 2027, of commit 68f5ef6

I drove the built page in Chromium, and found two bugs. In the cases below, each drawer that's used holds 12 R100 notes, and anything not named is zero.

### Bugs

**1. Adding the second of two bags with one number and amount can still be suggested.** Sipho's till has sales of R4 200 and lists bag "a7" of R1 500, so it's R1 500 short. Enter bag "A7" of R1 500 in the safe twice, and tick.

- *Right:* no suggestion. The owner answered "don't suggest adding the second of two bags with one number and amount", and README.md says so under "Checking the safe". The page itself takes "a7" and "A7" for one number, when it pairs them and when it warns.
- *Seen:* Explain offers "Add bag A7, R1 500.00", as Likely. Once that's accepted, the till lists the bag twice, the slip says that the safe agrees and that there's no unexplained difference, and By cashier has "Sipho, 1, Balanced". The warnings of a repeated number do stay.
- It's the same if the till lists "A7" and the safe has "A7" and "a7". It also happens with no letters at all, if the till lists an unnumbered bag of R1 500 and the safe has bag 43 of R1 500 twice. With "A7" in all three places, nothing is suggested.

**2. If the browser refuses to read the closed days, Past days shows none and gives no warning.** Close a day, and reload with IndexedDB failing to open. I caused that with a script in the browser, and didn't see it happen by itself.

- *Right:* a warning that closed days couldn't be read. README.md and the ticket promise one for a slip that can't be read.
- *Seen:* only "When you close a day, its slip is kept here", as on a first visit, and no By cashier. It was the same half a minute later. Nothing was lost, and the day was back after a normal reload.

### For the owner to decide

Each of these looks deliberate, or is a gap that README.md names. I saw each, and each could hurt.

1. **An idle till's float is reported as a shortage, and then forgotten.** Close a day with two tills, and use only Till 1 the next day. Till 2's R1 000 was never touched, but the day is R1 000.00 short, and By cashier leads with "No name, 1, R1 000.00 short". The question before closing says just "Not counted yet". The day after, Till 2's opening float is R0.
2. **Going back two days destroys the later one.** Close 4 and 5 January, reopen the 5th, and then reopen the 4th. The 5th's slip and figures are gone, and Undo is off. The question does say that what's on the form will be lost, but not that it's the only copy of a day that had been closed.
3. **A bag that's listed twice can still be moved to cover a real loss.** Two tills each have sales of R2 700, and the safe is unchecked. Till 1 lists R1 500 twice, as "A7" and "a7", or with no numbers. Till 2 is R1 500 short. The top suggestion moves one entry to Till 2, so that both balance. With no numbers, the day then closes on "Every drawer balances" and "The safe wasn't checked", and banks both.
4. **Accepting and taking straight back can change the safe's totals.** Two tills each have sales of R1 700. Till 1 lists an unnumbered bag and then bag 43, and the checked safe has an unnumbered bag and then bag 44, all of R500. Bag 43 is missing and bag 44 is unlisted. Accept moving the unnumbered bag, and take that back. The safe now "agrees with the tills", with the same bags on each list.
5. **A second slip that's just like the first replaces it, with no warning.** Close 4 January with Sipho R20 short, enter the same date and figures again, and close. There's one slip, and the row is "Sipho, 1, R20.00 short". README.md says that both slips of a date count, but this is also how a closing that was cut short gets filed only once.
6. **One cashier can have two rows that look the same.** "Mary Ann" with one space and with two are two people. So are "O'Neil" with a straight apostrophe and with a curly one.

### What else I tried

- **Figures.** 110 random days, with 68 suggestions accepted and some taken back, against a separate model of the totals, pairing, floats, deposit and By cashier. All agreed. They had odd names, look-alike bags, floats from R0 to R20 000, and months on both sides of a new year.
- **Entry.** Odd amounts and sums, dates typed key by key, a double click on Take back, and leaving a half-typed field by mouse and by touch. Also the print layout with 40 tills.
- **Saving.** A day closed by an earlier version, a slip that doesn't add up, a failed save and its retry, and 36 kills of the browser while closing or reopening. No day was lost. A kill in the first 30 ms or so can leave a day both filed and open.
- **Two tabs.** By cashier follows another tab's closing. Two tabs that close one day within 2 ms can file it twice, which no hand could do. From 5 ms apart, it was filed once.
- **Size.** With 99 tills of 99 bags and a checked safe, an entry took about 3 s. With 1 825 closed days, a reload and Past days took about 1 s.
