# Cash-Up

A closing form for a South African grocer. It sets each counted drawer against the day's sales, looks for the mistakes that would explain a difference, makes up tomorrow's change from the coins that are really there, and prints a deposit slip. It runs in the browser, with no server, and keeps its figures on that device.

It's written in Stet, whose pages are experimental. It has only been tried in Chromium.

    stet run --watch    # serves it at http://127.0.0.1:8080, with Node 22.15 or later
    stet test
    stet prove

## Using it

The first visit opens on an example day. Choose **Start my own cash-up** for a blank form.

1. **Count** each drawer, and enter its float, sales, card total, cash back, refunds, rounding and transfers to the safe. Enter moves to the next field, and a number can be a sum such as `20+20+7`.
2. **Explain.** The form knows thirteen kinds of mistake, such as a transfer on the wrong till, cash back that's also in the card total, or two swapped digits. Each suggestion shows what it would change and how to check it. Accept it or rule it out. Both can be reversed.
3. **Float.** Choose an amount and a mix, and see how many of each note and coin to leave and to bank.
4. **Slip.** Print it, and close the day. The slip goes under **Past days**, and each till starts the next day with what was left in it.

## Its rules

**For every denomination, the deposit plus the cash retained equals what was counted.** This is proved for each drawer and for the slip's lines, and so is that neither part is negative. It's also proved that the total deposit is all the counted cash and safe bags, less the floats (`slip.stet`).

**A suggestion never alters a figure until the clerk accepts it.** Suggestions are found by a function that can only read the form. It's proved that the page accepts one only after a confirmation was answered yes, and that nothing else makes its edits but taking one back (`app.stet`). That the question describes the right suggestion is only tested. Redo can restore one that was accepted and then undone.

**One drawer's surplus never silently cancels another's shortage.** It's proved that shortages and surpluses are totalled apart, and that the day balances only if every drawer does. It's also proved that accepting a suggestion puts it on the day's record, brings each till that it changes nearer to balancing, leaves that till with the difference that was promised, and touches no other (`sheet.stet`).

**The float is exact whenever it can be.** It's proved that the float comes from the drawer's own pieces, is never over the amount asked for, and that no other choice of them comes closer (`float.stet`). It's proved too that the next day expects just that much in the drawer (`slip.stet`).

These are only tested:

- The sum that gives a drawer's expected cash, and the value of each note and coin. The proofs above take both as given.
- Which mistakes are found, their order, and taking a correction back.
- How closely a float follows its mix.
- Reading what's typed, the total in words, saving, Undo, closing and reopening a day, and everything that the screens and the slip show.

## What the brief left open

- Expected cash is the opening float plus sales, less the card total, cash back, cash refunds, rounding and transfers. Sales are before refunds, and the card total is for goods alone.
- The smallest coin is 10c. There's no slot for old 5c coins.
- A comma or a point can mark the cents. `1,234` could mean two things, so it's refused.
- Bags in the safe go to the bank sealed. The slip lists them by amount, apart from the counted denominations.
- Every till has the same float, of up to R20 000, and drawers don't swap coins. The form says which coins are running low.
- A likely mistake may leave a little unexplained: up to R100, and a tenth of the difference, on one of its tills. A misfiled bag is also suggested if one more of the till's bags, or all of them, would account for the rest. Mistakes that are only possible have to match to the cent.
- A drawer that hasn't been counted gets no suggestions. The slip states it as short, and as not counted.
- Tills are numbered in order, up to 99, and only the last can be removed. Its own corrections go with it. If it shares an accepted correction with another till, that has to be taken back first.
- A figure can be entered again after a correction has changed it. The correction then can't be taken back, and the slip lists it as changed again since. That isn't noticed of a bag that a correction removed and the clerk adds again, which shows only in the till's difference.
- Only the latest closed day can be reopened.

## The code

It's all in `site/src`. The rules have no state or views: `money`, `cash`, `typing`, `till`, `sheet`, `correction`, `guesses`, `explain`, `reach`, `float` and `slip`. `day` and `closed_days` hold what's saved, `app` is the frame, and `views/` has the screens.

The page uses Stet's look, tabs, dialog, toasts, tooltips, icons, undo and data_table. It leaves two parts that might have fitted. data_table's grid isn't used for the count, which is laid out as the drawer in front of the clerk and takes sums. widgets/shortcuts isn't used because Enter is the only key, and the focus is nearly always in a field.
