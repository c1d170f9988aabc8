# Reviews

## 9 January 2027, at cae50d6

All of this was tried on the page, in Chromium. Nothing was mended.

These went rightly: double clicks, a held Enter key, a title removed in another tab, a tab left open overnight, Undo on the last page of sent letters, odd text in Email's link, and a title's breaks and "Send again" on a phone. A register of 150 weeklies and 47,000 copies (4 MB) took seconds to check in five issues and open five screens. On 25 generated registers, with changes, breaks, notes and running numbers, the page's statements and letters matched the rules'. No letter that was sent again named an issue twice, or one that had arrived or that the picked letter hadn't asked for, and opening one changed nothing.

### Bugs

**1. A notice's Undo can delete a check-in, in place of the change that it names.**
- Input: on 1 March 2027, Gazette (`small_library` in site/src/fixture.tests) holds `v.9:no.1-4,6-7`. Record a change from v.10 no.1, dated 7 January 2028. Stamp in no.8. Open the change's Edit, and press Save with nothing altered. The notice says "The change of schedule was saved." Press its Undo.
- Right answer: no.8 stays. That Undo is offered for saving the schedule, and the check-in had nothing to do with it.
- What it did: it said "The last change was undone.", and removed no.8, also after a reload. There's no redo, and an issue that's on the shelf is awaited again.
- The same happens after "v.9 no.5 is postponed.", if that skipped issue was already postponed to the same date (1 April), and the postponement stays. It also happens after "The register was replaced.", if you stamp in no.8, download a backup and restore it.

**2. If a subscription begins with a yearly volume that opens in December, an issue of a volume a year away is claimed.**
- Input: on 30 December 2026, add a weekly with a new volume each calendar year, from v.10 no.1, dated that day, and stamp that in. On 8 January, check in v.10 no.2, dated 6 January. Open Claims on 4 February.
- Right answer: the next issue is v.10 no.2 and then no.3, and the letter asks for no.3. README.md says "A yearly volume keeps its year if it opens in the December before", and SPEC.md rules out a claim for an issue that was never due. The page does ask for no.3 if the subscription began a week sooner, with v.9 no.52.
- What it did: the form's preview and the check-in slip offered v.11 no.1 for 6 January, and it was still predicted after no.2 had come. The letter asked for "v.11 no.1, due out 13 January 2027", and not for v.10 no.3.

**3. Editing a title's publisher adds claims without asking.**
- Input: it's 10 March 2027, and Printer's six arrivals each took 2 days. Bulletin is a weekly from v.2 no.8, dated 20 February, with no copies and its publisher mistyped as "Printr". There's nothing to claim. Edit Bulletin, change its publisher to "Printer", and save.
- Right answer: a question first. README.md says "An edit that would add a claim or change the gaps is asked about first."
- What it did: it saved at once, and Claims had a letter for v.2 nos. 8 and 9.

### For the owner to decide

Each of these was seen, and could hurt a user, but may be what's wanted.

- **A full storage is only reported once.** Dismiss "Your changes couldn't be saved on this device.", and a check-in an hour later is stamped "Received" with no warning. Both were gone after a reload. Should each failed save warn?
- **A postponement can remove a yearly volume's last issue.** Postpone a monthly's v.9 no.11 from 1 November to 1 December. No.12 leaves the card, and on 25 January the letter asks for v.10 no.1. Once no.11 (dated 1 December) and v.10 no.1 (1 February) have come, the page says "No gaps", and asks nothing about no.12. README.md says that a postponement "doesn't move an issue into another year's volume". Should that cover the issues after it?
- **A postponed issue can vanish.** A weekly with open volumes has v.9 no.7, of 19 February, postponed to 19 March. Once v.10 no.1 comes, dated 19 February, the page says "No gaps", though the publisher promised no.7.
- **"Send again" can refuse an issue that's still missing.** Gazette's no.8 was claimed as overdue on 5 March. Then one copy of its publisher's annual took 34 days, which lengthened the wait. On 8 March the draft said that each issue "has arrived, or is no longer due".
- **Turning on running numbers can change what an old letter means.** A letter asked for v.10 no.1, and the title also lacked v.9 no.1. With running numbers on, the list still showed v.10 no.1, but "Send again" asked for v.9 no.1. Does that break the ticket's rule that it asks for nothing new?
- **"Mark as sent" can record an issue that was never asked for.** A letter for no.5 was copied on 4 March and marked on the 5th, which recorded no.8 too. So no.8 waits 21 days for its first real claim.
- **A cover date that's a year ahead is taken without a question.** On 1 March 2027, a weekly's copy was stamped in as dated 26 February 2028. Its next issue was then expected on 6 March 2028.
- **An irregular title with a change ahead offers the change's first issue.** With v.1 no.1-3 held and a change for January 2028, the slip on 1 March 2027 had v.2 no.1, dated 1 January 2028, and one press stamped it in.
- **An unrecorded pause is claimed.** On 16 January, the letter asked a weekly for the issue of 25 December.
- **A later backlog holds back claims.** Logging six weeks' copies as arriving today made their publisher's wait 71 days.
- **An issue that's over 9,999 past its title's first is claimed, but can't be checked in.**
- **A publisher's address is easily left without effect.** Renaming "Law Press" to "Law Press Ltd" leaves its address blank. With two addresses in the field, Publishers warns, and the letter's Email button has no link.
