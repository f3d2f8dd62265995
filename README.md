# Cash-Up

A closing form for a South African grocer. It sets each counted drawer against the day's sales, looks for the mistakes that would explain a difference, makes up tomorrow's change from the coins that are really there, and prints a deposit slip. It runs in the browser, with no server, and keeps its figures on that device.

It's written in Stet, whose pages are experimental. It has only been tried in Chromium.

    stet run --watch    # serves it at http://127.0.0.1:8080, with Node 22.15 or later
    stet test
    stet prove

## Using it

The first visit opens on an example day. Choose **Start my own cash-up** for a blank form. That asks first if anything has been entered in the example, since it's cleared along with any days closed from it.

1. **Count** each drawer, and enter its float, sales, card total, cash back, refunds, rounding and transfers to the safe. Enter moves to the next field, and a number can be a sum such as `20+20+7`.
2. **Safe.** Enter each bag that's really there, with its number and the amount written on it, and tick that the list is complete.
3. **Explain.** The form knows sixteen kinds of mistake, such as a transfer on the wrong till, cash back that's also in the card total, or two swapped digits. Each suggestion shows what it would change and how to check it. Accept it or rule it out. Both can be reversed.
4. **Float.** Choose an amount and a mix, and see how many of each note and coin to leave and to bank.
5. **Slip.** Print it, and close the day. The slip goes under **Past days**, and each till starts the next day with what was left in it.

Below the list of past days, **By cashier** adds up each cashier's differences for a month.

## Its rules

Each rule is in bold, with what's proved about it below. These limits apply to them all:

- **What the screens and the slip show is only tested.** Page tests read the figures and words back.
- **Whether two bag numbers, or two cashiers' names, are the same is only tested.** That covers both ignoring capitals and keeping different ones apart.
- A proof is about code that runs to its end, so it doesn't rule out a crash. Those about the whole page (`app.stet`) also rest on Stet's experimental model of pages.

**For every denomination, the deposit plus the cash retained equals what was counted.** These are proved (`slip.stet`):

- It holds for each drawer and for the slip's lines, and neither part is negative.
- The lines add up to the slip's totals for what was counted, what's retained, and notes and coins.
- The total deposit is all the counted cash and bags, less the floats. The bags are the safe's once it's checked, and the tills' until then.

A past day's slip is checked against the first of those whenever it's read from the browser. **Past days** says how many slips couldn't be read.

**Each shortage or surplus is the count less the expected cash,** unless the till is Not used. These are proved (`till.stet`, `cash.stet`):

- Expected cash is the sum under "What the brief left open", with the signs that the form shows.
- Each note and coin is worth what its label says.
- Sales, refunds and transfers that are truly recorded never move the gap between the two. A loss moves it by just the amount lost.

**A till that's Not used keeps its float to the cent, and no slip has one without saying so.** A till is Not used if it has an opening float, but no count, no other figure and no bag with an amount, whatever its name or remark. It's neither short nor over, and By cashier leaves it out. Its float is in neither the cash counted, the cash retained nor the deposit. The slip and the question before closing name it, give the amount and say that it wasn't counted.

It's proved that just those tills are Not used, that each has no difference and begins the next day with the same float (`till.stet`, `slip.stet`), and that the words for one have its name and amount (`wording.stet`). A slip that was closed before there was this rule keeps the shortage that it stated, in By cashier too, unless the day is reopened. That's only tested.

**A suggestion never alters a figure until the clerk accepts it.** Suggestions are found by a function that can only read the form. These are proved:

- The page accepts a suggestion only after a yes to a question that describes that same suggestion. No other code makes a correction's edits, apart from taking one back, and trying one on a copy to see what it would leave in the safe (`app.stet`).
- That question names each till, and each figure, count or bag that would change, with what it is and what it would become (`wording.stet`). How an amount, a bag's name or a till's number is spelled is only tested.
- Accepting changes just those figures, as it says, and adds the correction to the record. Nothing else changes, not even the order of a till's other bags. So the safe's list never does. Ruling one out changes no figure (`sheet.stet`).
- A correction can be taken back as long as the tills still hold what it put there, and not otherwise. That's always so straight after accepting. Take back reverses its changes, and takes that one entry off the record (`sheet.stet`).
- Take back doesn't repeat a bag that the correction took off a list, whatever was typed since (`sheet.stet`). That proof leaves out other corrections made meanwhile, and numbering the bag or a look-alike.

The compiler checks that a till's figures are typed only on the Count screen, and the safe's only on the Safe screen. `app.stet` lists the functions that may change the form. New code in `day.stet` or `closed_days.stet` that went straight to the browser's storage would get round these checks.

**Take back, and the remark that figures have changed, go by just the slots and bags that the correction changed.**

- A correction of a count concerns only the slots that it names. Changing others gives no remark, and Take back returns just its own.
- A bag whose amount is corrected keeps its place in the list, and one that's added or moved joins the bottom. The correction follows that very bag, whatever becomes of the others. Changing its amount or removing it is a change, even by a later correction.
- Of several bags that look alike, a correction takes the top one that no other correction has changed, or else the top one. A missing entry is the bottom one.
- A bag that the clerk removed is back once it's entered on that till again, with its number and amount. One with no number has to be a new entry.
- Entering a bag on the list that a correction took it off is a change too. With no number, any new look-alike there is taken for it.

It's proved that a count stands or falls by its own slots (`correction.stet`), that Take back changes the row that the correction has followed and no other (`sheet.stet`), and that changing one bag's amount, or removing it, loses no other correction its bag, and never goes unnoticed by its own (`bags.stet`). That a correction keeps to its bag through other corrections, which look-alike it takes, and a bag's coming back are only tested.

A correction that was accepted in an earlier version of the page doesn't know its row. It counts the bags that look like its own, so adding or removing one is a change, and **Take back may still take the wrong one**. If numbering its bag gives a remark, clearing the number removes it.

**Giving an unnumbered bag its number doesn't change a correction.** The slip lists the correction as it was accepted, with no remark. Take back removes a bag that was added, and returns any other with its number. Such a number can be retyped or cleared too. Altering a number that the bag already had when the correction was accepted is a change.

It's proved that entering a number changes nothing else in the tills, nor what the record says was accepted. It's proved too that numbering an unnumbered bag leaves a correction standing, unless the number makes a bag just like one that it took off a list (`numbering.stet`). For an earlier version's correction, that leaves out any look-alike that the number makes, or that a later correction names. Retyping a number is only tested.

**Once the safe is checked, the slip banks exactly the bags in it, each once, and states every entry or bag that doesn't agree.** These are proved:

- The slip's bags are the safe's that have an amount, in their order and at their own numbers and amounts, and they add up to its total for them (`slip.stet`).
- Each entry with an amount has one bag or is missing. An entry and its bag have the same number, or the same amount if either has no number. No missing entry could pair with an unlisted bag (`pairing.stet`).
- Each missing entry, unlisted bag and unequal pair is reported, and together they account for every rand between the tills' lists and the safe's (`safe.stet`).
- The words for each name its bag, amounts and any till. The safe is said to agree just when it's checked and there are none (`wording.stet`).

Which of several possible pairs is made is only tested. So is the step that passes what was found on to the day's totals, the suggestions and the safe's report. The next rule's proofs about the safe rely on that step too.

**No surplus, in the safe or a drawer, silently cancels a shortage in either.** These are proved:

- Shortages and surpluses are totalled apart, drawer by drawer and bag by bag. The day balances only if every drawer that was used does, and a checked safe agrees (`sheet.stet`, `slip.stet`).
- Accepting a suggestion brings each till that it changes nearer to balancing, by just what its edit is worth. It never increases the safe's shortage or its surplus, and nothing is offered that would (`sheet.stet`, `explain.stet`).
- A suggestion that involves two tills either moves one bag unchanged or swaps one figure (`explain.stet`). Accepting it, or taking it back, leaves the total deposit as it was (`slip.stet`).
- Accepting never gives a till a bag that's already listed with just that number and amount. Once an entry pairs with a bag in a checked safe, no other bag of that number and amount is offered or added, whatever the capitals, and even if the entry has no number (`sheet.stet`, `explain.stet`).
- A till that shares an accepted correction can't be removed. No entry or decision on any screen leaves a correction on the record without its tills (`sheet.stet`, `app.stet`). Undo, Redo and reopening are outside that proof, since they put back a whole earlier form.
- The words for an accepted correction say so if the tills no longer hold what it put there (`wording.stet`). This also marks a correction that lost its till in an earlier version of the page.

**A note, or a coin of R1 or more, is never banked if that leaves the float running low on it.** The float keeps enough of each, or all that the drawer has if that's fewer. Enough is half of what the mix asks for, rounded up: for an Everyday float of R1 000, 1 R100, 2 R50, 6 R20, 10 R10, 13 R5, 20 R2 and 18 R1. Coins under R1 may be banked to make the amount exact. These are proved (`float.stet`, `slip.stet`):

- Each drawer of a new slip keeps that much, from its own pieces, and is never over the amount asked for.
- No other choice that keeps that much comes closer, and none of the same amount has fewer R200 notes.
- The next day expects just what was left in each drawer that was used, and begins with no count, bags or corrections, and with the safe unticked.

The Float screen says how far a float is under, and how much of that is to keep the change. The closest that the drawer could otherwise come is proved, and the words are only tested. A closed day keeps the floats that it had. If it's reopened, they're chosen afresh.

**No slip banks two entries with one bag number without saying so.** A number belongs to one bag, so one that's listed more than once gets a warning, on one till or several and whatever the amounts. Capitals are ignored, and entries with no number or no amount are left out. The warning is at each such entry on the Count screen, on the slip and in the question before closing. It changes no figure, and the day can still be closed. A number that's repeated in a checked safe is warned of in the same way, with its entries on the Safe screen.

It's proved that the search finds just the repeated numbers, with all their entries (`repeats.stet`), and that the warning names the number and each entry's amount and any till (`wording.stet`). It's only tested that a checked safe's list is searched.

**By cashier counts each of the month's drawers once, in one row, and no other drawer.** For the slips that it's given, these are proved (`cashiers.stet`):

- A month can be chosen just when a slip's trading day is in it.
- Each of that month's drawers counts in one row, unless it's marked "Nothing entered" or "Not used". A drawer that's short or over is never marked so.
- A row's count, shortage and surplus are those of its own cashier's drawers, with nothing from the safe.
- No drawer's shortage or surplus is hidden by the cashier's others. A row keeps both totals, and balances only if both are zero.
- The largest shortage comes first.

The compiler checks that nothing in the table calls the functions that change the form, or that file or delete a slip (`app.stet`). It's only tested that the table is given just the readable closed slips, that a balanced drawer isn't taken for "Nothing entered", that ties go by name, and which month it opens on.

**Reopening never loses a day that has been closed.** A reopened day leaves Past days, so the form is its only copy. Until it's closed again no other day can be reopened, and each past slip says to close it first. That lasts through a reload, in any tab, and if the form's date is changed.

It's proved that reopening marks the form, and never replaces one that's marked, and that no entry or decision takes the mark off, short of blanking the form, as leaving the example does (`app.stet`). Saving the mark, and Undo, are only tested. A day that an earlier version of the page left reopened has no mark, so close it before reopening another.

**The form asks before it removes a till, closes or reopens a day, deletes a slip or clears a changed example.** It's proved that each comes after a yes, but not what the question says (`app.stet`). Undo and Redo don't ask.

Four more things are proved about suggestions (`explain.stet`). A half-entered till gets none. One that's marked "Possible" matches to the cent. One that's ruled out doesn't come back, whatever is entered in slots that it doesn't name. Once the safe is checked, no change gets two cards, or comes back for another reason.

These are only tested:

- That any mistake is found at all, which ones, their order, and how much a likely one may leave over.
- That one yes accepts its suggestion only once.
- How closely a float follows its mix.
- Reading what's typed, the total in words, saving, that one tab doesn't erase another's work, Undo, and that closing and reopening file each day once and in order.

## Checking the safe

The safe's list is only ever typed in, and never filled in from the tills. The safe is *checked* while its tick is on, and later edits keep the tick. Each new day, and the example, starts empty and unticked.

**Until it's checked,** its list changes no figure, suggestion or warning. If a till or the safe lists a bag with an amount, the slip and the question before closing say that the safe wasn't checked. A slip that was closed before there was a Safe step says nothing of it, unless that day is reopened.

**Once it's checked,** each bag pairs with one till's entry at most, and each entry with one bag. Capitals are ignored, and so is anything with no amount. There are three rounds:

1. The same number and amount.
2. The same number, with different amounts.
3. The same amount, where either or both have no number.

Within a round, the entries are taken by till and then from the top, each with the first free bag that fits. **This only guesses which look-alike is missing.** If two tills list bags that look alike and the safe has one, the later till's is named, though it may be the other that has gone. Take back returns a bag to the bottom of its till's list, which can change the guess.

- An entry with no bag is *missing*, a shortage in the safe. A bag with no entry is *unlisted*, a surplus. A pair whose amounts differ is short or over by the gap. None changes a drawer's difference. Each counts in the day's unexplained shortage or surplus, and is named on Safe, Explain and the slip, and before closing.
- The deposit has the safe's bags and no others, in the safe's order and at its numbers and amounts. Each shows its till, or that it's unlisted. A number that's repeated in the safe is warned of.
- Three more things are suggested, as likely, wherever one brings a till nearer to balancing: adding an unlisted bag to a till, changing an entry's amount to its bag's, and removing a missing entry. They replace the guesses at unwritten bags and at bags' mistyped amounts.
- Nothing is offered or accepted that would increase the safe's shortage or its surplus, or list a numbered bag twice. No suggestion alters the safe's list.
- If the safe has two bags with one number and amount, and a till's entry pairs with one, adding the other is never suggested. It's stated as unlisted, and the number is warned of. Until an entry pairs with one, either can be added.
- One change gets one card, so a missing entry that's also a transfer entered twice is shown as that. A change that's ruled out stays out whatever the reason for it, even if that was before the safe was checked.

## By cashier

The table is for one calendar month, going by the trading day. Any month with a readable closed day can be chosen, and it opens on the latest. The choice is kept while a slip is looked at, but not after leaving Past days. With no such day, there's no table. Looking at it, or choosing a month, changes no slip and no figure.

- Each drawer on the month's readable slips counts once, in one row, as its slip states it. That includes both slips of a date, and days closed before there was a table. The open day doesn't count, nor does a reopened one until it's closed again.
- A till that the slip marks "Nothing entered" or "Not used" is left out, even if it has a name. One that's "Not counted yet" or has "No sales entered" counts, at the difference on its slip.
- The safe's own differences are left out, and the page says so.
- Names that differ only in capitals are one person. Drawers with no name share the row "No name", which is in italics to tell it from a name that was typed.
- A cashier's shortages and surpluses are added up apart, and a row that has both states both, with no net figure. "Balanced" means that every one of its drawers balanced.
- The largest shortage comes first, whatever the row's surplus. Rows with the same shortage, or with none, go by name, ignoring capitals and accents. "No name" goes under N.

## What the brief left open

- Expected cash is the opening float plus sales, less the card total, cash back, cash refunds, rounding and transfers. Sales are before refunds, and the card total is for goods alone.
- The smallest coin is 10c. There's no slot for old 5c coins.
- A comma or a point can mark the cents. `1,234` could mean two things, so it's refused.
- Bags in the safe go to the bank sealed. The slip lists them by amount, apart from the counted denominations. A till lists up to 99, and the safe's list has no limit.
- A suggestion only takes two numbered entries for one bag if their amounts and capitals match too. Otherwise the number may just be mistyped, so there's only the warning.
- Every till has the same float, of up to R20 000, and drawers don't swap coins. The form says which notes and coins are running low, going by the float that's left, for coins under R1 too.
- A likely mistake that the safe doesn't show may leave a little unexplained: up to R100, and a tenth of the difference, on one of its tills. A misfiled bag is also suggested if one more of the till's bags, or all of them, would account for the rest. Mistakes that are only possible have to match to the cent.
- A till that has no count or no sales gets no suggestions. Unless it's Not used, the slip states its difference, and which of those it lacks.
- Tills are numbered in order, up to 99, and only the last can be removed. Its own corrections go with it. A till that shares an accepted correction with another can't be removed until that's taken back.
- A figure can be entered again after a correction has changed it. Until it's put back, the correction can't be taken back, and the slip lists it as changed again since.
- Redo restores a correction that was accepted and then undone, without asking again.
- A date may have two slips. The clerk is warned before closing the second.
- Only the latest closed day can be reopened, and not if its slip can't be read.
- A field is saved at Enter, or when the cursor leaves it. Until then, a reload loses what's in it.

## Limits that a clerk could meet

- **A bag that's listed twice can be moved to cover a real loss,** if it has no number or is listed as both "a7" and "A7". Moving a bag, or changing its amount, goes by the capitals.
- **A bag that's listed on a till with no sales isn't traced.** Until the safe is checked, the only suggestion is "Transfer not written down", which banks it twice.
- **An unnumbered entry may pair with the second of two bags that have one number and amount,** so a till can be credited with both. The number is warned of.
- **Pairing only guesses which of two look-alike bags is missing.** Take back can reorder a list, so even accepting and taking straight back can change the safe's shortage and surplus.
- **An extra zero can be called "Two digits swapped",** as when R1 000 is typed for R100.
- **An idle drawer that was emptied looks like one that nobody opened,** until it's counted. A count of nothing is no count, so put in a remark if you find one empty.
- **The float may bank coins under R1 that it's then low on,** even where the amount could be exact without that.
- **A slip that's the same in every detail as an earlier one replaces it,** with no warning, since it's taken for a closing that was cut short.
- **One cashier can have two rows that look the same,** if the name was typed with other spacing or another kind of apostrophe.
- **If the browser refuses to read the closed days, Past days shows none and gives no warning.** They aren't lost, so reload the page.
- **Narrow screens and paper lose detail.** On a phone or at the width of A5, the slip's Drawers table has no Cashier or Retained column. At 320 pixels, the safe's bag numbers can't be read.

## The code

It's all in `site/src`. The rules have no state or views: `money`, `cash`, `typing`, `till`, `safe`, `pairing`, `sheet`, `correction`, `spot`, `bags`, `numbering`, `guesses`, `explain`, `repeats`, `reach`, `float`, `slip`, `cashiers` and `wording`. `day` and `closed_days` hold what's saved, `app` is the frame, and `views/` has the screens.

The page uses Stet's look, tabs, dialog, toasts, tooltips, icons, undo and data_table. It leaves two parts that might have fitted. data_table's grid isn't used for the count, which is laid out as the drawer in front of the clerk and takes sums. widgets/shortcuts isn't used because Enter is the only key, and the focus is nearly always in a field.
