# Arrival Register

A check-in log for a legislative library's gazettes, reports and journals. It predicts each title's next issue, learns how long each publisher takes, tells a skipped issue from a slow one, drafts the claims and writes the holdings statement.

It's a web page with no server, written in Stet. Stet's pages are experimental, and this one has only been tried in Chromium.

    stet run --watch    # serves it at http://127.0.0.1:8080, and needs Node 22.15 or later
    stet release        # writes it to site/dist, for a host that answers every path with index.html

## Limits

- **A pause can still be claimed as overdue before the next volume comes.** Its numbers only become guesses once a later volume has arrived.
- **One issue can't show which year its volume is for.** If a title really begins in December with a short volume for the old year, its January issues are predicted and claimed in that volume until a copy of the next one is checked in. And a volume that opens in December is taken to run to the end of the next year, so a monthly is expected to have a no.13. Such a title is better given a set count.
- **Numbers run on for a title's whole life, or not at all.** One that switches takes two titles.
- **A number can reach 99,999, but a copy must be within 9,999 of its title's first number,** and within 300 of its first volume. So must a change's first issue, since it could never be checked in otherwise. A daily whose numbers run on gets there in about 38 years. It's still predicted and claimed after that, so give it a last issue and add the rest as another title.
- **An irregular title with a change ahead predicts only the numbers that the change implies,** so its next issue may be the change's first. The same goes for one that has run out of sittings. Any other number can still be typed in.
- **Nothing says when the issues after one that's postponed past a change will come out.** They keep their old dates, and so may be called overdue while they wait. Once the postponed issue's new date is overdue they're claimed along with it, though they may not be out yet. If the publisher gives dates for them, postpone them too.
- **A break falls on the same dates every year.** One that moves, such as Easter's, needs a postponement.
- **A later backlog needs its true arrival days.** Copies that are dated since their title was added teach the delay, so logging them as arriving today makes their publisher look slow, and holds back its claims.
- **Email and Copy don't mark a letter as sent.** "Mark as sent" records the letter as it stands then, so a day later it may include an issue that wasn't in the email.
- **A sent letter's text isn't kept,** only which issues were claimed on which day. So one that's sent again is drafted afresh.
- **The register stays in the browser's storage.** That holds about 5 MB, and a browser that's killed can lose the last minute's check-ins. Unreadable text takes up that room too, and if there's no room to set it aside, it's kept and nothing new is saved.
- **Unsaved changes aren't merged with another tab's.** If another tab saves while this one has some, this one keeps its warning and saves nothing more. Download its backup, and reload.

## Using it

The first visit opens a made-up library. "Start your own" empties it.

- **Desk.** Type a few letters of a title and press Enter. A title whose whole name you've typed, whatever the capitals or spacing, is listed first and is the one that Enter picks. The expected issue is filled in, with what it would fill or skip, and Enter again stamps it in. Type a combined issue as `7/8`.
- **A title's page** has its statement and its check-in card. Click a box to see why the issue stands as it does, or to postpone it, write it off, or mark it as never published. It lists the title's schedules too, and there you record, edit or remove a change. Edit corrects the original schedule, and says whether the numbers run on.
- **Claims** has a letter for each publisher, to email or copy and then mark as sent. It also asks whether each guessed issue was published, and the desk says when some are waiting. Confirm one, or mark the rest of its volume as never published in one step. To take an answer back, click the issue's box on its title's page. Under those are the sent letters, ten to a page, and "Send again" opens one as a draft.
- **Holdings** has every statement, and **Log** every copy. **Publishers** plots the delays. **Sittings** is the calendar that sitting-only titles follow.

Undo takes back the last 30 changes, until the page is reloaded or another tab changes something. A notice's Undo takes back only what that notice names, and a save that alters nothing offers none and adds no step. The register is kept in this browser alone, so download a backup from Settings now and then. If the saved register can't be read, the page shows the sample, and its notice offers the saved text for download, unchanged. Settings goes on offering each such text for as long as the browser holds it.

While the register has changes that couldn't be saved, every screen says so, in a warning that can't be dismissed or scrolled away. It offers a backup, which includes those changes. Once there's room, the next change saves them all, and the warning goes.

## How it decides

The brief leaves these open, so they're this page's choices.

- **The next issue** is dated one turn of the schedule after the latest that has arrived, past any recess or break. A combined issue takes a turn for each number. An irregular title has a next number but no date.
- **A title that comes out by the month keeps its day** through a short month, so 28 January leads to 28 February and then 28 March. If all that's known is a month's last day, it's taken as the month's end until a copy shows otherwise.
- **A postponement** puts back the issues after it too, unless one of those has come out first. It doesn't move an issue into another year's volume, unless the numbers run on.
- **A yearly volume keeps its year** if it opens in the December before, or if an issue runs into January, or into the first turn of a slower schedule. A copy that's later still, and wasn't postponed, shows that the volume goes on. A journal that runs months behind is better given a set count.
- **If a subscription begins with no.1 of a yearly volume, dated in December, that volume is for the coming year.** The same goes for a change of schedule that first makes volumes yearly. It doesn't go for an annual, an irregular schedule or a title whose numbers run on. If a later yearly volume's copy is dated too soon for that, the first volume was for the old year after all.
- **Where a volume has no set count,** its lost last issues are guessed from the turns of the schedule that nothing filled. A new volume that's up to half a turn late has only slipped. A longer pause looks like a loss.
- **So a guess is a gap, but isn't claimed,** even if it was before. Once a later volume has arrived, such a volume's missing number is a guess, unless it's no.1, or it or a higher number of its volume has arrived, begins a schedule, or has been confirmed, postponed or written off. An issue keeps only the latest of those notes. A number outside the subscription is never asked about.
- **The usual delay** is the median of a publisher's last 20 ordinary arrivals. Duplicates, combined issues, back issues, issues of an irregular schedule and copies that came after a later issue don't count. Nor does a new title's backlog, which is any copy that's dated before the day on which the title was added, and is logged as arriving on or after it. A title that was saved before the page recorded that day has no backlog.
- **An issue is slow** once the usual delay has passed. **It's overdue** after as long as nine in ten have taken, plus half the usual delay or 3 days, whichever is more. Until five arrivals are known, that's at least 21 days.
- **An issue is skipped** once a later one has arrived, unless it's a guess, and is claimed without waiting for the delay. A claim is drafted again every 21 days.
- **An issue was never due** if it's outside the subscription, was never published, or is still to come. For a sitting-only title, nothing falls due in a recess. An irregular title is only claimed when it skips a number.
- **A new title that would have a claim at once is asked about first,** with the number of claims, in case its date is mistyped.
- **An edit that would add a claim or change the gaps is asked about first.** So is recording, editing or removing a change of schedule. That counts any claims for the publisher's other titles, since a schedule decides which copies teach the delay.
- **A saved register or a backup whose copies' ids clash** is renumbered as it's read, and loses no copy. One in which two titles share an id can't be read.
- **A statement** reads like `v.14-16; v.17:no.1-3, v.18`. A comma marks a gap, and a semicolon a break where nothing is missing. A late issue isn't a gap until a later one has come, or it's written off. An irregular issue's write-off also shows that its volume got that far. A scheduled one's is dropped if the next volume's dates leave no room for it, but a confirmed issue never is.

Unless they run on, numbers start again from 1 in each volume. A copy that spans two volumes is checked in once for each. A back run goes in a volume at a time, as in `1-12`, and the page asks before one copy fills more than three numbers.

### Changes of schedule

- **A change's first issue is known to exist,** and is dated as the subscription's first is. If it comes as a combined issue's later number, it takes the change's date, unless the copy is already that late.
- **Each issue follows its own schedule,** for its date and for whether it teaches the delay. The desk and the title's heading name the next issue's schedule.
- **Before a change, nothing is predicted on or after its date.** A number that the count or the numbering still calls for has no date, and is claimed once a later one comes. One that's postponed that far keeps its scheduled date, and its claim waits. A change is never taken for the old schedule's issue come out late. The card runs on to the last change, and its far-off boxes are under "Show later issues".
- **When an issue is postponed to a change's date or beyond, the issues after it keep their dates, but none is claimed until its new date is overdue.** That includes the change's own issues, and letters that are sent again, and the page gives that later day wherever it says when a claim will be drafted. The wait ends once any issue after the postponed one has arrived. The postponed issue's own arrival only ends it if that's before the change's date.
- **A volume ends by the rule of the last schedule that begins in it or before it.** Whole counted volumes join in the statement even if their counts differ. When volumes first become yearly, the change's date gives the year.
- **The subscription's first issue and the changes must rise in both issue and date,** and none may start past its own count.
- **Recording a change alters no date, gap or question up to the last held issue before it.**

### Breaks

- **Any schedule but an irregular one can have breaks.** Each runs from one day and month to another, inclusive, and may cross the new year or overlap another.
- **A turn that falls in a break is passed over, and uses no number.** The title keeps its weekday or its day of the month. If the breaks leave no turn, the next issue has no date.
- **No issue is dated in a break of its schedule unless you gave that date,** for a copy, a first issue or a postponement. If a weekend or a recess moves one of the last two, it's no longer your date, and waits out the break too.

### Running numbers

- **The number alone identifies an issue,** and no schedule of the title may have a set count. Notes and sent claims follow the number, and the subscription ends at its last issue's number, whichever volume that turns out to be in.
- **The numbers between two arrivals are exactly what's missing between them.** They're skipped, and never guesses. A number that has arrived is never lacking or claimed, under any volume.
- **A number that hasn't come is shown in its date's volume if volumes are yearly,** and otherwise in that of the number before it, but never out of order. If the next issue has no date, today's year stands in.
- **A copy, change or edit is refused if it would put a known number in two volumes,** or a higher number in an earlier volume. A number is known if it has arrived or begins a schedule. A last issue has to agree with those when it's given, but never refuses a copy.
- **Turning them on loses no note or claim.** A number that had claims under two volumes shows them all. If it had two notes, "never published" gives way to the other.

### Sent letters

- **All that was marked as sent to one publisher on one day is one letter,** going by each title's present publisher and name. They're listed newest first, and within a day by publisher, whatever its capitals or accents. A removed title's claims go with it.
- **The list shows all that a letter asked for,** even what has come since. A running number is listed under the volume that it was claimed in.
- **"Send again" waives the 21 days, and nothing else.** The draft asks for those of the letter's issues that would otherwise be claimed today. So it leaves out one that has arrived, is written off, was never published, has become a guess, is outside the subscription or is no longer overdue. One that's postponed, or comes after one that is, waits as it does for an ordinary letter. If that leaves none, it says so, and there's nothing to send.
- **The draft is worded as any other,** with today's date, the publisher's present address, and each issue's present date and volume. After the greeting it names the date of the letter that was picked.
- **Marking it as sent records a claim today for its issues,** and closing it records nothing. One that's sent again on its own day adds no claim, but is still a step of its own to undo.

## The rules that it keeps

These are proved, for every title and every history of check-ins, apart from the parts that are called tested. "The card" is a title's check-in card, which has a box for each issue that has come, is missing or is predicted. An issue is "owed" if it's in the subscription, hasn't come, and isn't written off or marked as never published.

Three gaps are shared by all of them:
- **The proofs take the card's predictions as given.** That a predicted issue has the right date, which year a volume is for, and where a volume with no set count ends, are only tested. So a wrong prediction can still bring a claim for an issue that doesn't exist, or hide a lost one. REVIEWS.md has cases of both.
- **They cover the rules in site/src/rules/, and not the page around them.** These are only tested: reading what the clerk types, passing the right title and date to the rules, the text of statements and letters, all that the screens show, the questions about a new title, an edit or a change, and saving, the warning about unsaved changes, what Undo takes back, backups and the download of unreadable text.
- **They use the code's own limits,** such as the 21 days, so those figures are only tested.

**Holdings**
- **The statement covers exactly the issues received.** A volume that's written without numbers stands for all of its count.
- **"Lacks" lists exactly the gaps,** and so nothing that has arrived, is marked as never published or is still awaited. A gap is an issue on the card that's written off, or a missing one that comes before an arrival. That includes the lost last issues of a volume with no set count, guessed or not, but finding those is only tested. So is keeping a write-off or a confirmed issue on the card.
- **Where numbers run on, each number between two arrivals is in "Lacks",** unless it has come or was never published, and none is a guess. **A number that has arrived is never lacking or claimed, under any volume.** Missing numbers are shown in order, but the choice of their volume is only tested.
- **The statement's ranges are in order, and a gap is marked between two of them if there is one, and only then.**
- **A combined issue fills each number that it carries,** and no other. **A duplicate fills nothing new:** each number stays with the copy that first filled it.

**Claims**
- **No claim is drafted for an issue that has arrived, or that was never due by the card.** This is proved from the register to each letter's list of issues. A claimed issue is owed, and its publisher has had its full time unless a later issue has come.
  - If it has a date, that isn't in the future, and is a day on which its schedule can come out by the register's calendar.
  - If it has none, something else shows that it exists: it begins a schedule or is confirmed, or a later number has come, begins a schedule, or is confirmed or written off.
  - It isn't past the end of a counted volume, unless it or a higher number of that volume is known.
- **No letter asks for a guess,** even one that was claimed before. An owed issue on the card is a guess exactly as "How it decides" says, and each guess is in a question about just its own title and volume.
- **Any other issue on the card that's due does get its claim in the ordinary letter,** with three exceptions. One that's been claimed waits 21 days, one that's postponed waits until its new date is overdue, and one that comes after a postponed issue waits for that day too, until the wait ends as "Changes of schedule" says. Where numbers run on, a note or a claim under any volume counts.
- **No letter, first or sent again, asks for an issue while an earlier one of the subscription is waiting out a postponement,** unless an issue after the postponed one has arrived. That holds with or without a change of schedule. The day that the page gives for the claim is only tested.
- **Each publisher with an issue ready to claim gets one ordinary letter,** which asks for all of its own such issues and no others.
- **A letter that's sent again asks for nothing that the picked one didn't,** however the register has changed since it was picked. Where numbers now run on, that goes by the number alone, so the volume may differ. Nor does it ask for a guess, or an issue that has arrived, isn't due or is still waiting for a postponement. It does ask for each of the others that's on the card, as long as the title is still that publisher's and the claim is still recorded. That it names each just once is only tested.
- **The sent letters show every recorded claim, and no other,** as one letter for each present publisher and day, with the newest first. The order within a day is only tested, and so is that listing a letter or opening its draft changes nothing.

**Predictions**
- **The card skips no number,** and runs on past the next 35 days unless the dates or the subscription end.
- **The next issue is the first on the card that's owed and has no arrival after it.**
- **An owed issue is called skipped or guessed exactly when a later one has arrived,** and is otherwise slow or overdue exactly as its date and its publisher's figures say.
- **A publisher's figures come from its own ordinary arrivals alone,** and so never from a new title's backlog. The usual delay is their median, at least nine in ten of them came before they'd be overdue, and the wait is no longer than "How it decides" says. That they're the latest 20, and that the wait is no shorter, are only tested.
- **An issue that hasn't come is never dated in a break of its schedule,** unless you gave that date, for a first issue or a postponement. Which days a break covers is only tested, and so is that no turn outside a break is passed over.
- **Predicted dates are in order.** Each is later than that of the arrival or the schedule's first issue before it, and a skipped issue's is earlier than the next arrival's if no change comes first. That leaves out a schedule's first issue and a combined issue's later numbers, whose dates are only tested.
- **One step of months lands on the day of the month that it's given,** and a weekend or a recess passes over no day on which the title could come out.
- Two rules are only tested: that nothing before a change of schedule is predicted on or after its date, and that recording a change alters nothing up to the last held issue before it.

**Changes**
- **A change does just what it says.** A new title records the day that it's added, and editing it keeps that day, its copies, its notes, its claims and its changes of schedule. Saving those changes touches none of its other records. A check-in adds one copy, a note changes one issue's note, marking several as never published changes just theirs, and marking a letter as sent records just its own issues. None of those touches another title or the calendar.
- **No change loses a copy, apart from removing that copy or its title.** This doesn't cover Undo, restoring a backup or starting again, which each replace the whole register.
- **A title's schedules always rise in both issue and date,** and no change starts past its count. Where numbers run on, no change has a count, and no known number is in two volumes or out of order. The register refuses a copy, an edit or a change exactly when it would break one of those, or is too far from the title's first issue (see "Limits"). The form's own checks of the original count and the last issue are only tested.
- **An address that's set for a publisher is found under its name,** and no other publisher's is changed. That capitals and spacing make no difference to a name is only tested. Any other respelling needs the address again.
- **No two copies share an id,** even in a register that was edited by hand, so removing one never takes another. Mending a saved register changes nothing but ids, and leaves a sound one as it is.
- **A title is only removed, and the whole register only replaced, after a yes.** Undo can do either without asking. This rests on Stet's experimental model of a page.
- **A notice only offers Undo after its own change has added a step.** This rests on that model too. That the offer goes at the next change, and that a save that alters nothing adds no step, are only tested.
- **If what's typed on the desk is a title's whole name, the first match has that name.** That capitals and spacing make no difference, the other matches and their order, and that Enter picks the first are only tested.

As a saved register is read, its dates, numbers, volumes and schedules are checked, and one that fails is reported as unreadable.

The predictions, claims, guesses and gaps are also compared with a make-believe publisher, for every frequency and every way of ending a volume. Its issues are lost, doubled, combined, confirmed, postponed, written off or never published, some are dated at a month's end, and its subscription may be canceled. Its first yearly volume opens in December, for either year, but a no.1 for the old year is only compared once a later copy has shown that. It has no back issues or extra numbers, never loses a whole open volume, and only slips unannounced at the new year, so the rest have only examples and tables of cases. A second publisher changes its schedule, takes breaks and may run its numbers on, but only loses issues. The three rules about recording a change, dates in a break and numbers that have arrived are also tried on generated histories of copies, notes and changes. On those, a letter that's sent again is compared with what a first letter would ask for. Statements and their commas are read back by a separate parser.

    stet prove --thorough
    stet test --thorough --scripts

## The code

site/src/rules/ has the rules and their claims, with no state or views. Read title, sequence and card first. promises.stet has the proofs that join the register to its letters. library.stet has the state, screens/ has a file for each address, and parts/ has their pieces.

It uses Stet's look, data table, combobox, dialogs, toasts, tooltips, file button, icons and undo. The arrivals board, the check-in card and the calendar are drawings, so they aren't data tables, and the questions and a title's schedules are short lists with their own buttons. Tabs and menus are left out because each screen has its own address and few commands, and shortcuts because checking in needs only typing and Enter.
