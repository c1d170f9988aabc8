# Reviews

Since these were written, the first review's bugs 1 and 2 and the second's bug 1 have been mended. So have "A full storage is only reported once" and "Typing a title's exact name can pick another".

## 9 January 2027, at cae50d6

All of this was tried on the page, in Chromium. Nothing was mended.

These went rightly: double clicks, a held Enter key, a title removed in another tab, a tab left open overnight, Undo on the last page of sent letters, odd text in Email's link, and a title's breaks and "Send again" on a phone. A register of 150 weeklies and 47,000 copies (4 MB) took seconds to check in five issues and open five screens. On 25 generated registers, with changes, breaks, notes and running numbers, the page's statements and letters matched the rules'. No letter that was sent again named an issue twice, or one that had arrived or that the picked letter hadn't asked for, and opening one changed nothing.

### Bugs

**1. A notice's Undo can delete a check-in, in place of the change that it names.**
- Input: on 1 March 2027, Gazette (`small_library` in site/src/fixture.tests) holds `v.9:no.1-4,6-7`. Record a change from v.10 no.1, dated 7 January 2028. Stamp in no.8. Open the change's Edit, and press Save with nothing altered. The notice says "The change of schedule was saved." Press its Undo.
- Right answer: no.8 stays. That Undo is offered for saving the schedule, and the check-in had nothing to do with it.
- What it did: it said "The last change was undone.", and removed no.8, also after a reload. There's no redo, and an issue that's on the shelf is awaited again.
- The same happens after "v.9 no.5 is postponed.", if that skipped issue was already postponed to the same date (1 April), and the postponement stays. It also happens after "The register was replaced.", if you stamp in no.8, download a backup and restore it.

**2. If a subscription begins with a yearly volume that opens in December, an issue of a volume a year away is claimed.**
- Input: on 30 December 2026, add a weekly with a new volume each calendar year, from v.10 no.1, dated that day, and stamp that in. On 8 January, check in v.10 no.2, dated 6 January. Open Claims on 4 February.
- Right answer: the next issue is v.10 no.2 and then no.3, and the letter asks for no.3. README.md says "A yearly volume keeps its year if it opens in the December before", and SPEC.md rules out a claim for an issue that was never due. The page does ask for no.3 if the subscription began a week sooner, with v.9 no.52.
- What it did: the form's preview and the check-in slip offered v.11 no.1 for 6 January, and it was still predicted after no.2 had come. The letter asked for "v.11 no.1, due out 13 January 2027", and not for v.10 no.3.

**3. Editing a title's publisher adds claims without asking.**
- Input: it's 10 March 2027, and Printer's six arrivals each took 2 days. Bulletin is a weekly from v.2 no.8, dated 20 February, with no copies and its publisher mistyped as "Printr". There's nothing to claim. Edit Bulletin, change its publisher to "Printer", and save.
- Right answer: a question first. README.md says "An edit that would add a claim or change the gaps is asked about first."
- What it did: it saved at once, and Claims had a letter for v.2 nos. 8 and 9.

### For the owner to decide

Each of these was seen, and could hurt a user, but may be what's wanted.

- **A full storage is only reported once.** Dismiss "Your changes couldn't be saved on this device.", and a check-in an hour later is stamped "Received" with no warning. Both were gone after a reload. Should each failed save warn?
- **A postponement can remove a yearly volume's last issue.** Postpone a monthly's v.9 no.11 from 1 November to 1 December. No.12 leaves the card, and on 25 January the letter asks for v.10 no.1. Once no.11 (dated 1 December) and v.10 no.1 (1 February) have come, the page says "No gaps", and asks nothing about no.12. README.md says that a postponement "doesn't move an issue into another year's volume". Should that cover the issues after it?
- **A postponed issue can vanish.** A weekly with open volumes has v.9 no.7, of 19 February, postponed to 19 March. Once v.10 no.1 comes, dated 19 February, the page says "No gaps", though the publisher promised no.7.
- **"Send again" can refuse an issue that's still missing.** Gazette's no.8 was claimed as overdue on 5 March. Then one copy of its publisher's annual took 34 days, which lengthened the wait. On 8 March the draft said that each issue "has arrived, or is no longer due".
- **Turning on running numbers can change what an old letter means.** A letter asked for v.10 no.1, and the title also lacked v.9 no.1. With running numbers on, the list still showed v.10 no.1, but "Send again" asked for v.9 no.1. Does that break the ticket's rule that it asks for nothing new?
- **"Mark as sent" can record an issue that was never asked for.** A letter for no.5 was copied on 4 March and marked on the 5th, which recorded no.8 too. So no.8 waits 21 days for its first real claim.
- **A cover date that's a year ahead is taken without a question.** On 1 March 2027, a weekly's copy was stamped in as dated 26 February 2028. Its next issue was then expected on 6 March 2028.
- **An irregular title with a change ahead offers the change's first issue.** With v.1 no.1-3 held and a change for January 2028, the slip on 1 March 2027 had v.2 no.1, dated 1 January 2028, and one press stamped it in.
- **An unrecorded pause is claimed.** On 16 January, the letter asked a weekly for the issue of 25 December.
- **A later backlog holds back claims.** Logging six weeks' copies as arriving today made their publisher's wait 71 days.
- **An issue that's over 9,999 past its title's first is claimed, but can't be checked in.**
- **A publisher's address is easily left without effect.** Renaming "Law Press" to "Law Press Ltd" leaves its address blank. With two addresses in the field, Publishers warns, and the letter's Email button has no link.

## 9 January 2027, a second review, at 4de7dcc

This looked where the first didn't, and the code is the same, so the bugs above still stand. All that's listed was seen on the released page, in Chromium. Nothing was mended.

These went rightly: Back and Forward between titles and with a form or a question open, a tab that was frozen or came back from the browser's cache while another checked in, keys typed with no pause, the furthest time zones, and the CSV with formulas, quotes, Japanese and Arabic. A backup with a byte order mark was restored, and one that was cut short or doubled was refused. Every screen opened within 4 seconds for 150 weeklies with running numbers, for a daily with 9,200 copies in one volume, and for six titles on 37 years of sittings. On the last of those, typing the library's name took 2 seconds a key. Through the rules alone, the sample was built for every day of eight years, and 20,000 generated histories were searched for a postponement that adds a claim, or a copy that comes as predicted and moves other issues. What I read of that search showed no further bug.

### Bugs

**1. If an issue is postponed past a change of schedule, the issues after it are claimed before they can have come out.**
- Input: on 1 October 2027, add a monthly with 12 numbers to a volume, from v.9 no.10, dated that day. Record a change to quarterly from v.10 no.1, dated 1 January 2028. Postpone no.10 to 15 January 2028, and check in nothing. Open Claims on 27 December.
- Right answer: no letter, which is what the page gives if no change is recorded. README.md says "A postponement puts back the issues after it too, unless one of those has come out first", and none has. It also says that no.10 keeps its scheduled date and its claim waits, but makes no exception for the later issues.
- What it did: the letter asked for "v.9 no.11, due out 1 November 2027" and "v.9 no.12, due out 1 December 2027", while no.10 was listed under "Not to chase yet". With yearly volumes and nos. 1-9 held, the letter of 10 January asked for v.10 no.1 as well.

**2. After a restore, the desk's slip names one title and stamps the copy into another.**
- Input: the register has just Gazette, and a backup from another browser has Bulletin and then Gazette. All are weeklies that hold `v.9:no.1-4,6-7`. On 1 March 2027, press "Check in Gazette" on the desk. Restore the backup from Settings, and press "Stamp it in".
- Right answer: the slip is cleared, or the copy goes to Gazette. The Title field still says "Gazette", and nothing else on the slip names a title.
- What it did: it checked in Bulletin v.9 no.8 with no question, so Bulletin's statement covers an issue that never came. Only the stamp, afterward, says "Bulletin".

**3. One Undo takes back two separate edits of an address, and the good one can't be had back.**
- Input: Printer's address is old@printer.example. In Publishers, change it to claims@printer.example. Go to Claims, where the letter shows the new address. Go back to Publishers, type "x" over it by mistake, and press Undo.
- Right answer: claims@printer.example. README.md says "Undo takes back the last 30 changes", and that address was saved and in use before the second edit began.
- What it did: it said "The last change was undone.", and put back old@printer.example, so claims go to the outdated address. There's no redo.
- The library's name does the same, even if Settings is closed with Done between the two edits.

### For the owner to decide

Each of these was seen, and could hurt a user, but may be what's wanted.

- **Typing a title's exact name can pick another.** With "Gazette Part II" added before "Gazette Part I", typing "Gazette Part I" and Enter twice stamped the copy into Part II. Should an exact name come first?
- **A wrong year in "Arrived" wipes out a publisher's delay, with no question.** A monthly's eleven issues had each taken 42 days. On 12 January 2027, no.12, dated 1 December 2026, was stamped in as arriving on 12 January 2026. Publishers then said "It usually takes 0 days", and the January issue was in the letter of 23 January, 40 days too soon.
- **A last issue in a later open volume never stops the claims.** A weekly with open volumes holds v.9 no.1-7, and is given v.10 no.2 as its last issue. A year later the letter asked for 53 issues, up to v.9 no.60, and for neither of v.10's.
- **An irregular title's last issue isn't taken to exist.** One holds v.1 no.1-3, and is given v.1 no.6 as its last. Over two years later the page said "No gaps", and had claimed nothing.
- **A large register that becomes unreadable stops all saving for good.** With 2.7 MB of damaged text, restoring a sound backup said both "The register was replaced." and that it couldn't be saved, and a reload showed the sample. "Empty the register" couldn't be saved either. The page has no way to discard the text once it's downloaded.
- **A killed browser loses a check-in that was stamped "Received".** Chromium was killed a second after the stamp. On reopening, the issue was slow again, with no notice.
- **A write-off can vanish.** A weekly with open volumes has v.9 no.8, of 26 February, written off as lost. Once v.10 no.1 came, dated 1 March, "Lacks" went from v.9 no.8 to "No gaps", with no question.
- **A change's first issue can be claimed with a date before that of an earlier issue that's held.** A weekly has a change from v.9 no.10, dated 12 March, and then slips, so that no.8 is dated 19 March. On 22 March the letter asked for no.10, "due out 12 March 2027", and not for no.9.
- **A yearly volume that opens in December gets an extra number.** After v.9 no.4 in October, a quarterly's v.10 nos. 1-4 were dated from December 2026 to September 2027. On 28 December the letter asked for v.10 no.5, and v.11 no.1 wasn't expected until March.
- **A publisher's capitals can't be corrected directly once it has two titles.** Changing "government printer" to "Government Printer" in each title's Edit closed the form with no message, and changed nothing. Letters still began "Dear government printer".
