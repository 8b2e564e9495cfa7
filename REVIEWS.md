# Reviews

## 2027-01-08, of 8ecf898

I drove the built page in Chromium with real clicks, keys and pastes. I tried doing things twice, editing earlier entries, two tabs, full storage, backups that were cut short or opened twice, Undo, odd names, hours and dates, the roster, and printing 300 cases. On 95 drawn clinics of 7 to 30 students, I checked a run, a rerun and a plan from scratch against the rules by separate code, along with the count of hearings covered and a use of **Hand over cases**. No proved rule broke. The slowest run, with 100 students, 25 supervisors and 200 cases, took 18 seconds.

### Bugs, worst first

**1. A double click on "They're different" also dismisses the next possible conflict.**
- Input: Ana worked for "Acme Foods" and Ben for "Meridian Bank, N.A.", and Ruth supervises. Wren's party is "Acme" and Kite's is "Meridian Bank". On Conflicts, double-click **They're different** in Ana's question. Then run the planner.
- Right: only Ana's question is answered. Kite stays open, since README.md holds Ben back until his is answered.
- Seen: both questions go, with no notice, and Kite goes to Ana & Ben with no mark. Pressing Enter twice does the same. A double click on **They're the same** likewise confirms both, and adds "Meridian Bank" to Ben's ties.

**2. A double click on a name's × removes the next name too.**
- Input: the clinic is Ana, Ben and Ruth, and Ana worked for "Dell". Wren's parties are "Acme", "Dell" and "Crown". In Wren's form, double-click the × of Acme, and save. Then run the planner.
- Right: Dell and Crown remain, and Wren stays open, since Ana is conflicted.
- Seen: only Crown is saved, and Wren goes to Ana & Ben. It happens when the next name is about as wide, as when she removes "Meridan Bank" from in front of "Meridian Bank". The form does show that both have gone, if she looks before saving.

**3. A double click on "Run the planner" hides what the run changed.**
- Input: on a first visit, click **Run the planner** twice, 0.2 or 0.3 seconds apart. In a clinic of two cases, 0.06 seconds is enough.
- Right: the page lists the 10 changes, as it does for one click. README.md says that a run lists what it changed, and eight of these give a case another supervisor.
- Seen: the changes are made, and the only report is "The planner found nothing worth changing".

**4. Some names that are one slip apart aren't asked about.**
- Input: the clinic is Ana, Ben and Ruth. Ana worked for "PepsiCo", and Wren's party is "Pepsy Co". Or they're "Chase" and "Chse", or "Smith" and "Smth". Run the planner.
- Right: the page asks, and holds Ana back. README.md says that it asks about a name of five letters or more that's one slip from another.
- Seen: there's no question, and Wren goes to Ana & Ben. For "Chse" and "Smth", the check before intake says "No employer or party has that name, or one like it." If the rule meant that both names need five letters, only the first example is a bug.

**5. Dropping a repeated name can lose a near match.**
- Input: Wren's party is "J. Doe". In Ana's ties, enter "JaneDoe" and then "Jane Doe". Run the planner.
- Right: "Jane Doe" is kept, since it finds something that the first spelling doesn't, and the page asks about "J. Doe".
- Seen: only "JaneDoe" is saved, there's no question, and Wren goes to Ana & Ben.

### For the owner to decide

README.md or the ticket allows each of these. I saw each, and each could hurt someone.

- **The planner parts a pair to get round a conflict.** Ana and Ben have Wren, which needs Ben's Thai, and Ana then turns out to be conflicted on it. The next run pairs Ben with Di and gives Wren back to him. When I tried that with a new case, Conflicts said "Stops here". Should a former partner be kept off, or at least screened?
- **A supervisor on leave is given other people's cases.** After the ticket's first case, the next run hands Sam's Lark to Ruth, who has just left. Should there be a way to mark her as taking no cases?
- **One "They're different" answers several questions.** Ana has a tie to "John Smith", and Wren and Kite each have a "J. Smith", who may be two people. The page asks once for each case, but answering for Wren clears Kite too.
- **Some likely conflicts raise no question:** "Wells Fagro Bank" against "Wells Fargo", "FordMotor" against "Ford", and "腾讯科技" against "腾讯". Few Chinese names reach five letters.
- **Two people with one name are always a conflict.** A tie to one "Maria Garcia" bars a student from any "María García", and that can't be overruled.
- **A party in two cases isn't flagged** unless she uses the check before intake. One pair was given both, and the page doesn't know which side the party is on in each.
- **The planner can leave open a case that could be staffed.** In 2 of the 95 clinics, all of which could be staffed in full, the first run left one case open and a second run staffed it. In one of those, **Plan from scratch** then opened a case again.

## 2027-01-08, a second review, of 4fac554

The code is the same as above, so bugs 1 to 5 stand, and I looked elsewhere. In Chromium I counted how many cases a rerun moves between pairs, and tried 51 pairs of names, half-typed dates, suggestions, Japanese input, touch, the tables' search, five time zones and locales, blocked storage, and a tab that was frozen or reached by Back. On 150 drawn clinics, separate code agreed with all 781 obstacles and all 101 ethical screens that the page gave, and found no screen missing. Some 2,800 random clicks and keys in two tabs raised no error. With 60 students and 120 cases, a run took under four seconds.

### Bugs, worst first

**6. A rerun moves half of the cases between pairs, where three moves would do the same.**
- Input: enter 20 students, one supervisor and 40 cases of 40 hours, with no ties, languages, dates or pins. Run the planner, which gives each pair 160 hours. Add one case of 160 hours, and run it again.
- Right: three cases move. One pair takes the new case and gives up three, which leaves four pairs with 200 hours and six with 160. README.md says that a run weighs even hours against changing the teams, and any further move gains nothing.
- Seen: 22 of the 40 cases move to another pair, for just those hours. The report lists them, and Undo takes them back, but the new case is then open again.
- Adding two students in place of the case moves 23, and again three would give the same hours. With 12 students and 24 cases it moves 9 where 3 would do, and with 40 and 100 it moves 80 where 4 would do.
- The latest ticket leaves "the way that a run moves cases between pairs" as it is, and README.md says that anything unpinned may move. I still count this, since the owner said of needless changes of supervisor, in the ticket of 0cc08b6, "I can't use such a plan".

**7. Initials aren't asked about if they include the "of" or the "Corporation".**
- Input: the clinic is Ana, Ben and Ruth. Ana worked for "Department of Justice", and Wren's party is "DOJ". Or they're "Bank of America" and "BOA", or "Federal Deposit Insurance Corporation" and "FDIC". Run the planner.
- Right: the page asks, and holds Ana back. README.md says that it asks about initials, and it does for "DMV", and even for "DJ" against "Department of Justice".
- Seen: there's no question, and Wren goes to Ana & Ben. The check before intake doesn't mention Ana either.

**8. A mistyped date is erased, and the hearing with it, if she goes on with the form.**
- Input: Wren is staffed, with a hearing on March 15, 2027. In its form, type 04 and 31 over the month and day. Then add a party, or click **Add a day**, and save.
- Right: the form refuses April 31, as it does if she saves straight away, and Wren keeps its hearing until she corrects the date.
- Seen: the date's field goes blank, and the form saves with no message. Wren is still staffed, and the hearing is gone. If she types the party and clicks Save, the date is there until that click. A date with its month deleted goes the same way, and so do exam days and days away. A date in a field that was blank is refused as it should be.

### For the owner to decide

I saw each of these, and README.md allows it or doesn't say.

- **A case looks pinned when only its supervisor is.** After **Hand over cases**, the board draws each case's pin as pressed, just as for a whole team, and only its tooltip differs. The next run moved one such case to another pair. Clicking the pin to hold the pair takes off the colleague's pin instead.
- **Common abbreviations raise no question:** "Dept. of Corrections" against "Department of Corrections", "Eastside Apts" against "Eastside Apartments", and "First Nat'l Bank" against "First National Bank". README.md promises "shortened words", and excepts only "St." for "Saint". If it meant these too, they belong with bug 7.
- **A note beside each name hides a conflict.** "Walmart (cashier)" against "Walmart (defendant)" raises no question, and the student gets the case. The forms have nowhere else to put a role.
- **"They're different" leaves no trace.** After a reload, Conflicts doesn't list the answer or offer to take it back, so a wrong one, as from bug 1, stays hidden.
- **Looking at another tab ends a half-typed name.** Typing "Wells", switching tabs and back, and typing "Fargo" saves two parties. "Haitian Creole" likewise becomes two languages that the case needs.
- **The planner's report outlives later edits.** "The planner found nothing worth changing" stays above a case that was added since and is ready to staff. A case that was entered as "Delgado v. Harbor" and then renamed keeps that name in the report, on the Teams screen.
