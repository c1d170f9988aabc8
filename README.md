# Arrival Register

This page is a check-in log for the gazettes, reports and journals of a legislative library. A clerk records each copy as it arrives. The page predicts the next issue, tells a skipped issue from a slow one, drafts the letters that ask for missing ones, and states what the library holds.

It's written in Stet and has no server, so all its records, called the *register*, stay in your browser. Stet's pages are experimental, and this one has only been tried in Chromium.

    stet run --watch    # serves it at http://127.0.0.1:8080, and needs Node 22.15 or later
    stet release        # writes it to site/dist, for a host that answers every path with index.html

## An example

A *title* is a publication that the library takes. Each of its *issues* has a volume and a number, such as v.1 no.2, and a *copy* is one that has come in the post. An issue that's missing from the run is a *gap*, and a *claim* asks its publisher for it.

1. The first visit opens a made-up library. Press **Start your own**, and then **Empty it**.
2. Press **Add a title**. Name it `Committee Reports`, give `Government Printer` as its publisher, and under **Comes out** choose **Irregular**. Press **Save**, and the title's page opens.
3. The check-in form, or *slip*, is filled in for v.1 no.1. Press **Stamp it in**.
4. Press **Check in another**, and change **Number** to `3`. The slip warns "Skips v.1 no.2." Press **Stamp it in**.
5. The page now gives the title's *statement* of holdings, in which a comma marks a gap:

       Holds   v.1:no.1,3
       Lacks   v.1:no.2

6. Open **Claims**. Under today's date, it has this letter:

       Dear Government Printer,

       We have not received this issue:

       Committee Reports
         - v.1 no.2. A later issue has reached us.

       Please send a copy, or tell us if it has been delayed or was never published.

       With thanks,
       Serials desk

7. Press **Email** or **Copy** to send it, and then **Mark as sent**.

## Using it

- **Desk** is for the day's post. Type a few letters of a title, and press Enter to pick the first match. A title whose whole name you've typed comes first. The slip offers the expected issue, and Enter again stamps it in. Type a *combined issue*, which carries several numbers, as `7/8`, and older issues a volume at a time, as `1-12`. A copy that spans two volumes goes in once for each.
- **A title's page** has its *card*, with a box for each issue that has come, is missing or is predicted. Click a box to see why it stands as it does, or to give it a *note*: that it's postponed, written off as lost, never published, or confirmed as published. An issue keeps only its latest note, which you can take back there.
- **A title's schedule** says how often it comes out and when a volume ends, which is after a set count, each calendar year (a *yearly* volume) or when the publisher likes (an *open* one). **Edit** corrects the original schedule, and can give a last issue. The issues from the first to the last are the *subscription*. If the publisher moves to another schedule, use **Record a change**.
- **Claims** has the letters to send, the page's questions about doubtful issues, and the letters that were sent.
- **Holdings** has every statement, **Log** has every copy, and **Publishers** has each publisher's delays and address. **Sittings** is the calendar for titles that only come out while the legislature sits.

The page asks before it adds a title that would have a claim at once, or lets one copy fill more than three numbers. It also asks before a different schedule or subscription adds a claim, even for the publisher's other titles, or changes the gaps. Names of titles and publishers ignore capitals and spacing.

**Undo** takes back the last 30 steps, until the page is reloaded or another tab changes something. A save that alters nothing isn't a step, and a notice's Undo takes back only the step that it names.

**Download a backup** from Settings now and then. While changes can't be saved, every screen warns you and offers a backup that includes them. The next change after there's room saves them all. If the saved register can't be read, the page shows the made-up library, and Settings offers the unreadable text for as long as the browser holds it. Copies whose ids clash are renumbered as they're read, but a register with an impossible date, number or schedule, or with two titles that share an id, is unreadable.

## How it decides

### Dates

- The next issue is dated one *turn* of its schedule, such as a week, after the latest that has arrived. A combined issue takes a turn for each number. An irregular title has a next number but no date, and a title that follows the sittings waits out a recess.
- A title that comes out by the month keeps its day through a short month. If all that's known is a month's last day, it keeps to the month's end until a copy shows otherwise.
- Any schedule but an irregular one can have *breaks*, which run between the same two days of every year, inclusive, and may overlap or cross the new year. A turn in a break is passed over and uses no number, and if no turn is left, the next issue has no date. A date that you gave stands in a break, unless a weekend or a recess has moved it.
- A postponement puts back the later issues too, unless one of them has come out first.

### Volumes and numbers

- A yearly volume keeps its year if it opens in the December before, or if an issue runs into January, or into the new year's first turn of a slower schedule. A postponed issue stays in its own year's volume, but any other copy that's later still shows that the volume goes on.
- When a subscription or a change first makes volumes yearly with a no.1 in December, that volume is for the coming year, unless a later yearly volume's copy is dated too soon for that. This doesn't apply to an annual or an irregular schedule.
- Without a set count, a volume's lost last issues are worked out from the turns that nothing filled. A new volume that's up to half a turn late has only slipped. Once a later volume has arrived, such an issue is a *guess*, unless it's no.1, or it or a higher number of its volume has arrived, begins a schedule, or is confirmed, postponed or written off. Claims asks about each guess in the subscription, and you can confirm it or mark the volume's remaining guesses as never published.

Numbers start again from 1 in each volume, unless you tick that they *run on*. Then these rules replace the three above wherever they differ:

- The number alone identifies an issue, for its copies, notes and claims, and for the subscription's end. If it had notes under two volumes, "never published" gives way to the other.
- No schedule may have a set count, a first volume that opens in December is for that year, and nothing is a guess.
- A number that hasn't come is shown in the volume for its date if volumes are yearly, using today if the next issue has none, and otherwise in that of the number before it. It's never shown out of order.
- A copy, a change or an edit is refused if it would put a number that has arrived or begins a schedule in two volumes, or a higher one in an earlier volume. A last issue has to agree with those when it's given, but never refuses a copy.

### Changes of schedule

- The schedules must rise in both first issue and date, and none may start past its own count.
- Each issue follows its own schedule, and the desk and the title's heading name the next issue's. A volume ends by the rule of the last schedule that begins in it or before it. When volumes first become yearly, the change's date gives the year.
- A change's first issue is known to exist, and is never taken for the old schedule's issue come out late. As a combined issue's later number it takes the change's date, unless the copy is already that late.
- Nothing before a change is predicted on or after its date. A number that's still called for has no date, and one that's postponed that far keeps its old date, as do the issues after it.
- Recording a change alters no date, gap or guess up to the last issue before it that has arrived.

### Gaps and statements

- A gap is a missing issue that comes before an arrival, guessed or not, or one that's written off. A number that was never published isn't one.
- A statement reads like `v.14-16; v.17:no.1-3, v.18`. A semicolon divides two ranges with no gap between them, and a volume with no numbers stands for all of its own count.
- A confirmed issue, or an irregular one that's written off, shows that its volume got that far.

### Delays and claims

- A publisher's *usual delay* is the median of its last 20 ordinary arrivals. That leaves out duplicates, combined issues, issues outside the subscription or of an irregular schedule, and copies that came after a later issue. It also leaves out a *backlog*, which is any copy dated before its title was added and logged as arriving from that day on. A title that was saved without that day has none.
- An issue is *slow* once the usual delay has passed. It's *overdue* after as long as nine in ten have taken, plus half the usual delay or 3 days, whichever is more. Until five arrivals are known, that's at least 21 days. It's *skipped* once a later issue has arrived, unless it's a guess.
- An issue is *due* for a claim if it's overdue, or is skipped and not dated in the future. It has to be in the subscription, and not be written off or marked as never published. So an issue with no date is only claimed when it's skipped, and a guess isn't claimed even if it was before.
- Three waits can hold back a due issue's claim, and the page gives the day on which they end:
  1. A postponed issue waits until its new date is overdue.
  2. The issues after it wait for that day too, until one of them arrives. The postponed issue's own arrival also ends their wait, unless both that and its new date have reached a later change's date.
  3. An issue that has been claimed waits 21 days for an answer.

### Sent letters

- All that was marked as sent to one publisher on one day is listed as one letter, going by each title's present publisher and name. It shows all that was claimed, under the volumes of that day, even what has come since. The newest come first, ten to a page, and then they're in order of publisher. A removed title's claims go with it.
- **Send again** drafts those of a letter's issues that are due today, and waives only the third wait. If that leaves none, it says so. The draft is worded afresh, and names the date of the letter that it follows.
- Only **Mark as sent** records a claim. Doing so twice in a day adds no second claim, but is still a step to undo.

## Limits

These three matter most:

- **A slip that's open on the desk while you restore a backup can stamp its copy into another title.** Pick the title again after a restore.
- **One Undo can take back two separate edits of an address, or of the library's name,** if nothing else was changed between them. Retype a mistake there, and don't undo it.
- **Editing a title's publisher can add claims without a question.** Look at Claims afterward.

A prediction can be wrong, and so claim an issue that doesn't exist or hide a lost one:

- A pause is claimed as overdue until the next volume comes. Record it as a break, or as a postponement if its dates move, as Easter's do.
- Without a set count, a postponed or written-off issue can leave the card and the gaps when the next volume's dates leave no room for it. A postponement can also push a yearly volume's last issue off the card. Check the old volume when a new one begins.
- A yearly volume that opens in December is expected to have an extra number the next December. If it was really a short volume for the old year, January's issues are claimed in it until the next volume comes. Give such a title a set count, and likewise a journal that runs months behind.
- The issues after one that's postponed past a change may be called overdue while they wait, and then be claimed before they're out. Postpone them too.
- If the old schedule slips past a change's date, the change's first issue can be claimed too soon. Correct the change's date.
- An irregular title with a change ahead, or one that has run out of sittings, may offer the change's first issue as its next. Type the number that's on the cover.
- A last issue in a later open volume doesn't stop the claims for the present one. Record a change from that later volume's no.1.
- An irregular title's last issue isn't taken to exist, so ask the publisher yourself for any that never come.

The page trusts what you type:

- It doesn't question a cover date that's up to a year ahead, or a past year in **Arrived**, which can bring a publisher's claims on too soon. Remove the copy in Log, and check it in again.
- Logging a pile of copies as arriving today makes their publisher look slow, unless they're a backlog. Give their true arrival days.
- A publisher that's renamed needs its address again, and **Email** only works with one address. To correct the capitals of a publisher with several titles, first give all but one of them another publisher.
- A number can reach 99,999, but a copy or a change must be within 9,999 numbers and 300 volumes of its title's first issue, though later issues are still claimed. Numbers also run on for a title's whole life or not at all. In either case, give the title a last issue, and add the rest as another.

A letter's text isn't kept, only which issues were claimed on which day:

- **Mark as sent** records the letter as it stands then, which may have gained an issue since you emailed it. Mark it at once.
- **Send again** leaves out a missing issue that's no longer overdue because its publisher's delay has grown. Try again later.
- Once you turn on running numbers, **Send again** may ask for an old letter's number under another volume. Read the draft before you send it.

The browser's storage holds about 5 MB:

- A browser that's killed can lose the last minute's check-ins, so look at Log afterward.
- If there's no room to set unreadable text aside, nothing more is saved. Download that text and a backup, clear the site's data in the browser, and restore the backup.
- If another tab saves while this one has unsaved changes, this one saves nothing more. Download its backup, and reload.

## What is proved, and what is tested

    stet prove --thorough
    stet test --thorough --scripts

The proofs hold for every title and every history of check-ins, but they take the card's predictions as given. These things are proved:

- **Statements.** "Holds" covers exactly the issues received, in order, and marks a gap between two ranges just where there is one. "Lacks" is exactly the card's gaps. Where numbers run on, it has each one that's missing between two arrivals, and none that has come under any volume. A combined issue fills each number that it carries and no other, and a duplicate fills nothing new.
- **Letters.** Each publisher with an issue on a card that's due, and has no wait, gets one letter for just those issues. So no letter asks for an issue that has arrived, was never due by the card, or is a guess. **Send again** asks for just those of the picked letter's issues that its rule allows, going by number alone where numbers run on. The sent letters show every recorded claim and no other, with the newest first.
- **The card.** It skips no number, and runs on past the next 35 days unless the dates or the subscription end. The next issue is the first that's still expected after the latest arrival. The rules for slow, overdue, skipped and guessed issues are kept, and each guess has a question. Nothing past a volume's count is claimed unless it or a higher number has arrived or begins a schedule, and an undated issue is only claimed if the numbering or a note shows that it exists.
- **Dates.** No predicted date is a day on which its schedule can't come out, or is in a break unless you gave it. Each is later than the arrival or schedule's first issue before it, and a skipped issue's is earlier than the next arrival's if no change comes first. That order isn't proved for a schedule's first issue or a combined issue's later numbers. A step of months lands on its day, and a weekend or a recess passes over no day that would do.
- **Delays.** The usual delay is the median of that publisher's ordinary arrivals alone. At least nine in ten of them came before they'd be overdue, and the time allowed is no longer than its rule says.
- **Records.** Each change to the register alters only what it names, and no copy is lost except by removing it or its title. That doesn't cover Undo, a restore or starting again. The register refuses a copy, an edit or a change of schedule exactly when it would break the rules on schedules, running numbers or distance from the first issue. No two copies share an id, and renumbering them alters nothing else. An address is found under the name that it was set for, and a title's whole name is the first match on the desk.
- **The page.** Apart from Undo, a title is only removed, and the register only replaced, after a yes. A notice only offers Undo once its own change has added a step. These two rest on Stet's experimental model of a page.

Everything else is only tested. That includes whether a predicted date is the right one, which days a break covers, a volume's year, where a volume with no set count ends, and the volume of a missing running number. It includes figures such as the 21 days and the last 20 arrivals, the comparing of names, and that a letter sent again names each issue once. It also includes the page around the rules: reading the forms, the original schedule's count and last issue, the questions before a save, all wording, what the screens show, saving, backups and what Undo takes back.

Besides worked cases, the tests compare the rules with two make-believe publishers. One loses, doubles, combines and postpones its issues, on every kind of schedule. The other changes its schedule, takes breaks and may run its numbers on. Neither sends issues from before the subscription or extra numbers, so those have worked cases and generated histories alone. A separate parser reads the statements back, and a test follows the example above on five different days.

## The code

site/src/rules/ has the rules and their proofs, with no state or views. Read it in this order:

- schedule, pattern and title have a title's records, and fit says what a title refuses. register holds them all.
- sequence lays out a title's issues, and years says which year a volume is for.
- card says where each issue stands, and waits says when it may be claimed.
- holdings and letters write the statements and the claims, and promises joins their proofs up from the register to the letters.

In site/src/, library.stet has the page's state, screens/ has a file for each address, and parts/ has their pieces. The tests share fixture.tests and rules/helpers.tests.

The page uses Stet's look, data table, combobox, dialogs, toasts, tooltips, file button, icons and undo. The desk's board, the card and the calendar are drawings, so they aren't data tables, and the questions and a title's schedules are short lists with their own buttons. Tabs and menus are left out because each screen has its own address and few commands, and shortcuts because checking in needs only typing and Enter.
