# Cash-Up

Cash-Up is a closing form for a South African grocer's cash clerk. It sets each counted drawer against the day's sales, looks for the mistakes that would explain a difference, makes up tomorrow's change from the coins that are really there, and prints a deposit slip. It runs in the browser, with no server, and keeps its figures on that device.

## Starting it

You need Stet, and Node 22.15 or later. Run this in the project's folder, and open http://127.0.0.1:8080.

    stet run --watch

Stet's pages are experimental, and this one has only been tried in Chromium.

## Cashing up the example day

The first visit opens on an example day with four tills.

1. **Count** is where you enter each drawer's notes and coins, its figures and the bags that it sent to the safe. The example's are already in. Till 1 is R2 000.00 over, Till 2 is R2 000.00 short, Till 3 is R180.00 short and Till 4 is R13.70 short.
2. **Safe** is where you enter the bags that are really there. Use **Add a bag** to enter bag 4471 of R3 000, 4472 of R2 500, 4473 of R2 000 and 4474 of R2 000. Tick **That's every bag in the safe**, and the page says "The safe was checked, and agrees with the tills."
3. **Explain** shows R2 193.70 short and R2 000.00 over, with two suggestions. One moves bag 4473 from Till 1 to Till 2, and the other changes Till 3's card total from R6 138.75 to R6 318.75. On each, choose **Accept…** and then **Yes, make the change**. Only Till 4's R13.70 is left, and no other mistake fits it.
4. **Float** shows how many of each note and coin to leave. For Till 1 it says "Leave R1 000.00 and bank R4 639.30", and it warns that Till 4 is running low on some coins.
5. **Slip** has R12 930.30 in notes and coins and R9 500.00 in bags, for a total deposit of R22 430.30. It lists both corrections, and states "Unexplained shortage: R13.70". Print it, choose **Close the day…** and confirm. The slip goes under **Past days**, and each till opens the next day with the R1 000.00 that was left in it.

For a blank form, choose **Start my own cash-up**. That clears the example and any days that were closed from it, so it asks first unless the example is as it came.

## The rules

### Counting

- Enter moves to the next field, and a number can be a sum such as `20+20+7`. A comma or a point can mark the cents, so `1,234` is refused as unclear. The smallest coin is 10c.
- A field is saved at Enter or when the cursor leaves it, and a reload before then loses what's in it.
- The expected cash is the opening float plus sales, less the card total, cash back, cash refunds, rounding and transfers. Sales are before refunds, and the card total is for goods alone. A drawer's difference is its count less the expected cash.
- **No surplus ever cancels a shortage,** in a drawer or the safe. The two are totalled apart, and there's no net figure anywhere.
- A till is *Not used* if it has an opening float, but no count, no other figure and no bag with an amount. It's neither short nor over, and keeps its float for the next day. That float is in none of the slip's totals. The slip and the question before closing give its amount, and say that it wasn't counted.
- Any other till with no count or no sales gets no suggestions. The slip states its difference, and what it lacks.
- There can be up to 99 tills, each listing up to 99 bags. Only the last till can be removed, and its own corrections go with it. If it shares one with another till, that has to be taken back first.
- A bag number that's listed more than once, on one till or several, is warned of at each entry, on the slip and before closing. So is one that's repeated in a checked safe. The warning ignores capitals, differing amounts, and bags with no number or no amount. It changes no figure, and the day can still be closed.

### Checking the safe

The safe's list has no limit, and is only ever typed in. The safe is *checked* while its tick is on, and later edits keep the tick. Each new day starts empty and unticked.

Until it's checked, its list changes no figure, suggestion or warning, and the slip banks the bags that the tills list. If any bag has an amount, the slip and the question before closing say that the safe wasn't checked.

Once it's checked, the slip banks exactly the bags in the safe, in their order and at their own numbers and amounts. Each bag pairs with one till's entry at most, ignoring capitals and anything with no amount. There are three rounds, and in each the entries take the first free bag that fits, by till and then from the top:

1. The number and the amount are the same.
2. The number is the same, and the amounts differ.
3. The amount is the same, and either or both have no number.

An entry with no bag is *missing*, which is a shortage. A bag with no entry is *unlisted*, which is a surplus. A pair whose amounts differ is short or over by that much. These count in the day's totals but in no drawer's difference, and each is named on Safe, Explain and the slip, and before closing.

### Suggestions

- The form knows sixteen kinds of mistake, such as a transfer on the wrong till or two swapped digits. **A suggestion never alters a figure until you accept it,** after a question that names each change. None alters the safe's list.
- A suggestion brings each of its tills nearer to balancing. Between two tills, it either moves one bag or swaps one figure, so the deposit stays the same. It never increases the safe's shortage or surplus, or lists a bag twice with just the same number and amount.
- One that's marked "Possible" matches to the cent. One that's "Likely" may leave up to R100, and a tenth of the difference, on one of its tills. A misfiled bag is also suggested if one more of that till's bags, or all of them, would account for the rest.
- Two numbered entries are only taken for one bag entered twice if their amounts and capitals match too. Otherwise the number may just be mistyped, so there's only the warning.
- A checked safe gives three likely suggestions, however much they leave: adding an unlisted bag to a till, changing an entry's amount to its bag's, and removing a missing entry. They replace the guesses at unwritten bags and at bags' mistyped amounts.
- If the safe has several bags with one number and amount, any of them can be added to a till, but only until an entry pairs with one. The rest are then stated as unlisted.
- A suggestion that you rule out stays out until you reconsider it, whatever is counted in slots that it doesn't name. Once the safe is checked, one change gets one card, and stays ruled out whatever the reason given for it.

### Taking a correction back

An accepted suggestion is a *correction*, and the slip lists it. You can take it back as long as the tills still hold what it put there. While they don't, Take back is refused, and the slip remarks "Its figures have been changed again since." Both go by just the figures, slots and bag that the correction changed.

- A correction follows its own bag, whatever becomes of the others. Changing that bag's amount or removing it is a change, even by a later correction.
- A bag whose amount is corrected keeps its row. One that's added or moved, or that Take back returns to a list, joins the bottom.
- Of several bags that look alike, a correction takes the top one that no other correction has changed, or else the top one. A missing entry is the bottom one.
- A bag that you removed is back once you enter its number and amount on that till again. One with no number has to be a new entry.
- Entering a bag on the list that a correction took it off is a change. If it has no number, any new look-alike there is taken for it.
- Giving an unnumbered bag a number is no change, and nor is retyping or clearing that number. The slip lists the correction as you accepted it, and a bag that Take back returns keeps its number. Altering a number that the bag had when you accepted is a change.

### The float and the slip

- Every till has the same float, of up to R20 000, made from its own drawer. It follows the chosen mix, comes as close to the amount as it can from below, and has as few R200 notes as that allows.
- **A note, or a coin of R1 or more, is never banked if that leaves the float running low on it.** Running low is having under half of what the mix asks for. So an Everyday float of R1 000 keeps at least 1 R100, 2 R50, 6 R20, 10 R10, 13 R5, 20 R2 and 18 R1, or all that the drawer has. Smaller coins may be banked to make the amount exact.
- The Float screen says how far a float is under, how much of that is to keep the change, and which notes and coins are running low.
- **For every denomination, the deposit plus the cash retained equals what was counted.** Bags go to the bank sealed, so the slip lists them apart, each with its till or as unlisted.

### Closing and past days

- The next day opens with what was left in each drawer, and with no counts, bags or corrections. A date may have two slips, and you're warned before closing the second.
- A closed day keeps its floats, unless it's reopened. Past days says how many slips couldn't be read, which includes any whose denominations don't add up.
- Only the latest closed day can be reopened, and only if its slip can be read. The form is then its only copy, so no other day can be reopened until it's closed again, and each past slip says so. That holds through a reload, in any tab, and if its date is changed.
- The form asks before it removes a till, or closes or reopens a day. Undo and Redo never ask, even to restore a correction.

**By cashier,** below the past days, adds up one calendar month by trading day. You can choose any month that has a readable slip, and with none there's no table. It opens on the latest, keeps your choice until you leave Past days, and changes nothing.

- Each drawer on that month's closed slips counts once, as its slip states it, unless it's marked "Nothing entered" or "Not used". Both slips of a date count, but a reopened day doesn't until it's closed again. The safe's own differences are left out.
- Names that differ only in capitals are one person. Drawers with no name share the row "No name", which is in italics.
- A row states its shortage and its surplus apart, and is only "Balanced" if all of its drawers were.
- The largest shortage comes first. Ties go by name, ignoring capitals and accents, with "No name" under N.

## Limits that a clerk could meet

- **A bag that's listed twice can be moved to cover a real loss,** if it has no number or is listed as both "a7" and "A7". Moving a bag, or changing its amount, goes by the capitals.
- **A bag that's listed on a till with no sales isn't traced.** Until the safe is checked, the only suggestion is "Transfer not written down", which banks it twice.
- **An unnumbered entry may pair with the second of two bags that have one number and amount,** so a till can be credited with both. The number is warned of.
- **Pairing only guesses which of two look-alike bags is missing.** Take back can reorder a list, so even accepting and taking straight back can change the safe's shortage and surplus.
- **An extra zero can be called "Two digits swapped",** as when R1 000 is typed for R100.
- **An idle drawer that was emptied looks like one that nobody opened,** until it's counted. A count of nothing is no count, so put in a remark if you find one empty.
- **The float may bank coins under R1 that it's then low on,** even where the amount could be exact without that.
- **A slip that's the same in every detail as an earlier one replaces it,** with no warning, since it's taken for a closing that was cut short.
- **One cashier can have two rows that look the same,** if the name was typed with other spacing or another kind of apostrophe.
- **If the browser refuses to read the closed days, Past days shows none and gives no warning.** They aren't lost, so reload the page.
- **Narrow screens and paper lose detail.** On a phone or at the width of A5, the slip's Drawers table has no Cashier or Retained column. At 320 pixels, the safe's bag numbers can't be read.

## Forms and slips from earlier versions

Whatever an earlier version of the page saved still opens, with these differences.

- A slip from before the Safe step says nothing of the safe. One from before "Not used" has its idle till short by its float, in By cashier too. Reopening the day brings either up to date.
- A day that was left reopened isn't marked as such, so close it before you reopen another.
- A correction from before corrections knew their rows counts the bags that look like its own. Adding or removing one is a change, and **Take back may take the wrong one**. If numbering its bag gives the remark, clearing the number removes it.
- A correction whose till was removed stays on the slip, with the remark.

## What's proved, and what's only tested

A proof covers every input, for code that runs to its end, so it doesn't rule out a crash. Those about the whole page also rest on Stet's experimental model of pages. Three things are only tested wherever they come up below: **what the screens and the printed slip show,** how an amount or a name is spelled, and whether two bag numbers or two cashiers' names are the same.

**The count** (`cash`, `till`). It's proved that each note and coin is worth its label, that the expected cash and the difference are the sums above, and that trade which is truly recorded never moves the gap between the count and the expected cash, while a loss moves it by just that much. It's proved that just the tills described above are Not used, and that each keeps its float to the cent. Reading what's typed is only tested.

**The totals** (`totals`). It's proved that shortages and surpluses are added up apart, on the form and on the slip, and that the day balances just when every drawer that was used does and a checked safe agrees.

**The safe** (`pairing`, `safe`, `repeats`). It's proved that each entry has one bag that fits or is missing, that no missing entry could pair with an unlisted bag, and that what's reported accounts for every rand between the lists. It's proved too that the search for repeated numbers finds just those. Which of several possible pairs is made is only tested, and so is searching a checked safe for repeats. The same goes for passing what pairing found on to the totals, the suggestions and the report, which the other proofs about the safe rely on.

**Suggestions** (`app`, `explain`, `record/decisions`). It's proved that the page accepts one only after a yes to a question that describes it, and that accepting changes just what it says. It's proved that none is offered for a half-entered till, that each brings its tills nearer to balancing without making the safe worse, and that one between two tills keeps the deposit. The rules on matching to the cent, listing a bag twice, adding a second such bag, ruling out, and one card for one change are proved too. Whether a mistake is found at all, the order of the cards, how much a likely one may leave, and that one yes accepts only once are only tested.

**Take back** (`correction`, `record/`). It's proved that a correction can always be taken straight back, that this reverses just its changes, in the row that it has followed, and that the remark is given whenever it's refused. It's proved that a count stands or falls by its own slots, that entering a number changes no other figure, and that changing a bag's amount or removing it is noticed by its own correction and loses no other its bag. Two more proofs have gaps:

- Take back never repeats a bag that the correction took off a list. That leaves out other corrections made meanwhile, and numbering.
- Numbering an unnumbered bag leaves each correction standing. That leaves out a number that makes a bag just like one that the correction took off a list. For an earlier version's correction, it leaves out any look-alike that the number makes, or that a later correction put on its list.

Following a bag through other corrections, which look-alike is taken, a bag's coming back and retyping a number are only tested.

**The float and the slip** (`float`, `slip`). It's proved that every denomination is divided exactly between the float and the deposit, that the slip's lines add up to its totals, and that each bag is banked once. It's proved that each float keeps its change and is never over, that no such float comes closer or makes that amount with fewer R200 notes, and that the next day opens with just what was left. How closely a float follows its mix, and the total in words, are only tested.

**The words** (`wording`). It's proved that the question before accepting names each till and each change, and that the sentences about an idle till, a repeated number or a bag that doesn't agree give its name, its amounts and any till.

**Closing and reopening** (`app`). It's proved that removing a till, closing, reopening, deleting a slip and clearing a changed example each come after a yes, but not what the question says. It's proved that reopening never replaces a day that's already reopened, and that no entry or decision unmarks one, short of leaving the example, or leaves a correction without its tills. Saving, Undo and Redo, keeping two tabs from erasing each other's work, filing each day once and in order, and what's said above of earlier versions are only tested.

**By cashier** (`cashiers`). For the slips that it's given, it's proved that just their months can be chosen, that each drawer counts once in its own cashier's row, that no shortage or surplus is hidden, and that the largest shortage comes first. It's only tested that it's given just the readable closed slips, that a balanced drawer isn't taken for "Nothing entered", that ties go by name, and which month it opens on.

The compiler also checks which screens may change the form or a filed slip, by the lists in `app.stet`. New code that went straight to the browser's storage would get round those.

## The code

It's all in `site/src`, with each file's tests beside it. A change has to pass both of these, and one to a saved type also needs `stet accept`.

    stet prove --thorough
    stet test --thorough --scripts

| Where | What's there |
|-|-|
| `money`, `cash`, `typing`, `in_words` | Amounts, notes and coins, and how they're read and written |
| `till`, `outcome`, `sheet`, `totals` | One till, how it came out, the day's form, and what's unexplained |
| `entry`, `safe`, `pairing`, `repeats` | The bags on the tills' lists, and those in the safe |
| `cause`, `till_edit`, `correction` | What a correction is |
| `guesses`, `explain` | Listing possible mistakes, and choosing which to suggest |
| `record/decisions`, `record/accepted`, `record/take_back_proofs` | Accepting, ruling out and taking back |
| `record/following`, `record/tally` | How a correction keeps hold of its bag |
| `record/bags`, `record/numbering` | The clerk's own changes to a bag, which corrections have to follow |
| `record/old_corrections` | All that's only there for earlier versions' corrections |
| `reach`, `float`, `slip`, `cashiers` | The float, the slip and By cashier |
| `wording`, `example` | The sentences that the screens and the slip share, and the example day |
| `day`, `closed_days` | What's saved in the browser. The files above are rules, with no state or views |
| `app`, `views/` | The frame with the claims about the whole page, and the screens |
| `helpers.tests`, `page_helpers.tests` | The days and the steps that tests share |

In the code, an *entry* is a bag on a till's list, and the *record* is the list of accepted corrections. A till's *gap* is its count less the expected cash, and its *difference* is the same unless it's *idle*, which the page calls Not used.

The page uses Stet's look, tabs, dialog, toasts, tooltips, icons, undo and data_table. It leaves two parts that might have fitted. data_table's grid isn't used for the count, which is laid out as the drawer in front of the clerk and takes sums. widgets/shortcuts isn't used because Enter is the only key, and the focus is nearly always in a field.
