# Reviews

## 2027-01-08, of 8ecf898

I drove the built page in Chromium with real clicks, keys and pastes. I tried doing things twice, editing earlier entries, two tabs, full storage, backups that were cut short or opened twice, Undo, odd names, hours and dates, the roster, and printing 300 cases. On 95 drawn clinics of 7 to 30 students, I checked a run, a rerun and a plan from scratch against the rules by separate code, along with the count of hearings covered and a use of **Hand over cases**. No proved rule broke. The slowest run, with 100 students, 25 supervisors and 200 cases, took 18 seconds.

### Bugs, worst first

**1. A double click on "They're different" also dismisses the next possible conflict.**
- Input: Ana worked for "Acme Foods" and Ben for "Meridian Bank, N.A.", and Ruth supervises. Wren's party is "Acme" and Kite's is "Meridian Bank". On Conflicts, double-click **They're different** in Ana's question. Then run the planner.
- Right: only Ana's question is answered. Kite stays open, since README.md holds Ben back until his is answered.
- Seen: both questions go, with no notice, and Kite goes to Ana & Ben with no mark. Pressing Enter twice does the same. A double click on **They're the same** likewise confirms both, and adds "Meridian Bank" to Ben's ties.

**2. A double click on a name's × removes the next name too.**
- Input: the clinic is Ana, Ben and Ruth, and Ana worked for "Dell". Wren's parties are "Acme", "Dell" and "Crown". In Wren's form, double-click the × of Acme, and save. Then run the planner.
- Right: Dell and Crown remain, and Wren stays open, since Ana is conflicted.
- Seen: only Crown is saved, and Wren goes to Ana & Ben. It happens when the next name is about as wide, as when she removes "Meridan Bank" from in front of "Meridian Bank". The form does show that both have gone, if she looks before saving.

**3. A double click on "Run the planner" hides what the run changed.**
- Input: on a first visit, click **Run the planner** twice, 0.2 or 0.3 seconds apart. In a clinic of two cases, 0.06 seconds is enough.
- Right: the page lists the 10 changes, as it does for one click. README.md says that a run lists what it changed, and eight of these give a case another supervisor.
- Seen: the changes are made, and the only report is "The planner found nothing worth changing".

**4. Some names that are one slip apart aren't asked about.**
- Input: the clinic is Ana, Ben and Ruth. Ana worked for "PepsiCo", and Wren's party is "Pepsy Co". Or they're "Chase" and "Chse", or "Smith" and "Smth". Run the planner.
- Right: the page asks, and holds Ana back. README.md says that it asks about a name of five letters or more that's one slip from another.
- Seen: there's no question, and Wren goes to Ana & Ben. For "Chse" and "Smth", the check before intake says "No employer or party has that name, or one like it." If the rule meant that both names need five letters, only the first example is a bug.

**5. Dropping a repeated name can lose a near match.**
- Input: Wren's party is "J. Doe". In Ana's ties, enter "JaneDoe" and then "Jane Doe". Run the planner.
- Right: "Jane Doe" is kept, since it finds something that the first spelling doesn't, and the page asks about "J. Doe".
- Seen: only "JaneDoe" is saved, there's no question, and Wren goes to Ana & Ben.

### For the owner to decide

README.md or the ticket allows each of these. I saw each, and each could hurt someone.

- **The planner parts a pair to get round a conflict.** Ana and Ben have Wren, which needs Ben's Thai, and Ana then turns out to be conflicted on it. The next run pairs Ben with Di and gives Wren back to him. When I tried that with a new case, Conflicts said "Stops here". Should a former partner be kept off, or at least screened?
- **A supervisor on leave is given other people's cases.** After the ticket's first case, the next run hands Sam's Lark to Ruth, who has just left. Should there be a way to mark her as taking no cases?
- **One "They're different" answers several questions.** Ana has a tie to "John Smith", and Wren and Kite each have a "J. Smith", who may be two people. The page asks once for each case, but answering for Wren clears Kite too.
- **Some likely conflicts raise no question:** "Wells Fagro Bank" against "Wells Fargo", "FordMotor" against "Ford", and "腾讯科技" against "腾讯". Few Chinese names reach five letters.
- **Two people with one name are always a conflict.** A tie to one "Maria Garcia" bars a student from any "María García", and that can't be overruled.
- **A party in two cases isn't flagged** unless she uses the check before intake. One pair was given both, and the page doesn't know which side the party is on in each.
- **The planner can leave open a case that could be staffed.** In 2 of the 95 clinics, all of which could be staffed in full, the first run left one case open and a second run staffed it. In one of those, **Plan from scratch** then opened a case again.
