# Arrival Register

A check-in log for a legislative library's gazettes, reports and journals. It predicts each title's next issue, learns how long each publisher takes, tells a skipped issue from a slow one, drafts the claims and writes the holdings statement.

It's a web page with no server, written in Stet. Stet's pages are experimental, and this one has only been tried in Chromium.

    stet run --watch    # serves it at http://127.0.0.1:8080, and needs Node 22.15 or later
    stet release        # writes it to site/dist, for a host that answers every path with index.html

## Using it

The first visit opens a made-up library. "Start your own" empties it.

- **Desk.** Type a few letters of a title and press Enter. The expected issue is filled in, with what it would fill or skip, and Enter again stamps it in. Type a combined issue as `7/8`.
- **A title's page** has its statement and its check-in card. Click a box to see why the issue stands as it does, or to postpone it, write it off, or mark it as never published.
- **Claims** has a letter for each publisher, to email or copy and then mark as sent.
- **Holdings** has every statement, and **Log** every copy. **Publishers** plots the delays. **Sittings** is the calendar that sitting-only titles follow.

Undo takes back the last 30 changes, until the page is reloaded or another tab changes something. The register is kept in this browser alone, so download a backup from Settings now and then.

## How it decides

The brief leaves these open, so they're this page's choices.

- **The next issue** is dated one turn of the schedule after the latest that has arrived, past any recess. A combined issue takes a turn for each number. An irregular title has a next number but no date.
- **The usual delay** is the median of a publisher's last 20 ordinary arrivals. Duplicates, combined issues, back issues, irregular titles and copies that came after a later issue don't count.
- **An issue is slow** once the usual delay has passed. **It's overdue** after as long as nine in ten have taken, plus half the usual delay or 3 days, whichever is more. Until five arrivals are known, that's at least 21 days.
- **An issue is skipped** once a later one has arrived, and is claimed without waiting for the delay. A claim is drafted again every 21 days.
- **An issue was never due** if it's outside the subscription, was never published, or is still to come. For a sitting-only title, nothing falls due in a recess. An irregular title is only claimed when it skips a number.
- **A statement** reads like `v.14-16; v.17:no.1-3, v.18`. A comma marks a gap, and a semicolon a break where nothing is missing. A late issue isn't a gap until a later one has come, and one that's written off stays a gap.

Numbers start again from 1 in each volume. A copy that spans two volumes is checked in once for each. A back run goes in a volume at a time, as in `1-12`.

## The rules that it keeps

These are proved, for every title and every history of check-ins.

- **The statement covers exactly the issues received.** That's proved of its ranges. Turning them into text is only tested.
- **It shows every gap.** Each gap that the numbering implies is listed under "Lacks", and is marked if it falls between two ranges. Nothing that has arrived is listed there. Where a volume has no set count, its lost last issues are found from the schedule, which is only tested. So is the absence of a comma where nothing is missing.
- **A combined issue fills each number that it carries,** and no other. **A duplicate fills nothing new:** each number stays with the copy that first filled it.
- **No claim is drafted for an issue that has arrived or was never due.** A claimed issue is inside the subscription, isn't written off or unpublished, and isn't past the end of a counted volume unless a higher number is known. If it has a date, that's a day on which the title can come out, and isn't in the future. If it has none, the numbering implies it. Unless a later issue has come, its publisher has had its full time. That each date is the right one is only tested.
- **An issue on the card that's due does get its claim,** unless it was postponed or was claimed in the last 21 days, and then it doesn't. That the card predicts far enough ahead is only tested.
- **An owed issue is called skipped exactly when a later one has arrived,** and is otherwise slow or overdue exactly as its date and its publisher's figures say.
- **The usual delay is a median** of the arrivals that it's given, and at least nine in ten of those came before they'd be overdue. Choosing those arrivals, and not waiting too long, are only tested.
- **A publisher's letter asks for just its own issues that are ready to claim.** Its wording, and that each such publisher gets one, are only tested.
- **A title, or the whole register, is only removed or replaced after a yes,** apart from by Undo. This rests on Stet's experimental model of a page.

The predictions and claims are also compared with a make-believe publisher, whose post is lost, doubled and combined at random. Statements are read back by a separate parser. All that the screens show, and saving, Undo and backups, are tested and not proved.

    stet prove --thorough
    stet test --thorough --scripts

## The code

site/src/rules/ has the rules and their claims, with no state or views. Read title, sequence and card first. library.stet has the state, screens/ has a file for each address, and parts/ has their pieces.

It uses Stet's look, data table, combobox, dialogs, toasts, tooltips, file button, icons and undo. The arrivals board, the check-in card and the calendar are drawings, so they aren't data tables. Tabs and menus are left out because each screen has its own address and few commands, and shortcuts because checking in needs only typing and Enter.
