# Law Clinic Case Teams

This web page is for the director of a law clinic. It gives each case a pair of students and a supervisor, working around conflicts of interest, languages, hearings and exams, and it puts a supervisor at each hearing. A case that can't be staffed stays open, with its obstacles listed.

**The page can miss a conflict.** Read [what isn't asked about](#what-isnt-asked-about) before you rely on it.

It has no server. What you enter stays in your browser, unencrypted, so download a backup from the menu now and then. It's written in Stet, whose pages are experimental, and it has only been tried in Chromium.

## Starting it

You need Stet, and Node 22.15 or later. Run this in the project's folder, and then open http://127.0.0.1:8080.

    stet run --watch

## Staffing the cases

A first visit shows a made-up clinic, on which you can try a run.

1. The **Teams** screen has 13 of 15 cases staffed. Heron and Osprey are open.
2. Choose **Run the planner**. It reports 10 changes, and the last is "Osprey goes to Imani Brooks & Luis Ortega, under Ruth Adler."
3. Now 14 of 15 cases are staffed, hours per pair are 100–125, and 17 of 18 hearings are covered. Heron is still open, and its card says why: the only student who speaks Vietnamese is pinned to a partner who is conflicted.
4. Choose **Undo**, which brings back 13 of 15.

When you're ready, choose **Start your own clinic**.

1. Enter the **Students**, **Supervisors** and **Cases**.
2. On **Teams**, choose **Run the planner**. Click a case to see what stops each pair from taking it, or to give it to one yourself with **Give and pin**.
3. **Pin** the partners and teams that have begun work, so that the planner leaves them together. Run it again as cases arrive.
4. On **Conflicts**, answer each question about a *near match*, which is a party and an employer whose names look alike. It holds people back until you do. That screen also follows each conflict through partners and shared supervisors, and its *check before intake* looks up a party before you take a case.
5. On **Hearings**, see which students can go to each hearing and which supervisor attends. A supervisor who attends in place of the case's own is a *stand-in*. You can choose who attends.
6. When a supervisor goes on leave, choose **Hand over cases** in her row on **Supervisors**, and say which colleague takes them.

## What isn't asked about

The page knows nothing of subsidiaries or of ties that weren't entered, so it doesn't replace the clinic's own conflict check. Nor does it notice any of the likenesses below, so it would give the student the case. Don't rely on it for them.

- **It misses initials that [the rule below](#near-matches) doesn't cover.** Those are the ones that add, skip or reorder any other word, such as "USDOJ" for "Department of Justice", "HUD" for "Department of Housing and Urban Development", "CFR" for "Council on Foreign Relations" and "DOJ" for "Justice Department", and those in a longer name, such as "DOJ Civil Division".
- **It misses contractions,** such as "Dept." for "Department", "Apts" for "Apartments", "Nat'l" for "National" and "St." for "Saint".
- **It misses some slips.** That happens where either name has under five letters, as with "Chse" and "Chase" or "Smth" and "Smith", and where the names differ in another way too, as with "Pepsy Co" and "PepsiCo" or "Wells Fagro Bank" and "Wells Fargo".
- **It misses names with different notes beside them,** such as "Walmart (cashier)" and "Walmart (defendant)". Enter the name alone.
- **It misses a name of under five letters inside a longer word,** such as "Ford" in "FordMotor" or "腾讯" in "腾讯科技".

## What is proved, and what is only tested

A rule that's proved holds for every input, and one that's tested has been tried on examples.

These rules are proved for every set of teams that the page can hold, whether it came from the planner, an edit or a file ([term.stet](site/src/rules/term.stet), [promises.stet](site/src/rules/promises.stet)).

- Every staffed case has exactly two different students and one supervisor, all of them in the clinic.
- Those two are partners, and no student has a second partner.
- None of the three has a past employer whose name matches a party's. So nobody is on a case that they're conflicted on, and neither is their partner.
- One of the two speaks each language that the case needs, by the same matching.
- On any day, a pair has no more hearings than it has students without an exam.
- Pinned partners are always paired, and a staffed case has everyone who is pinned to it. A pin never overrides the rules above: the case stays open instead.
- Each of your choices of who attends is for a hearing of a staffed case, and names a supervisor who isn't away, conflicted, or a stand-in with an unanswered near match. No hearing has two, and nobody is chosen for two hearings on a day.

The table gives the other proved rules, and where each proof stops. All of the proofs share two gaps. First, apart from what the first row says, which names match or nearly match is only tested. Second, so is the page itself: that a click acts on the case, person or question that you meant, and that screens and notices show the rules' answers.

| About | Proved | Only tested |
|-|-|-|
| [Names](site/src/rules/names.stet) | Two names match if they have the same letters, wherever the words break, or the same words apart from ignored ones such as "the" and "Inc.". Names that differ only in a legal ending at the start, such as "P.C. Richard" and "Richard", either match or are a near match. Dropping a repeated name from a field never loses a match, though it can lose a near match. | Finding a name's letters and words is only tested, and so is which words are ignored. Tests also check names that differ in both spacing and ignored words, and that different names don't match. They check that names which matched when every legal ending was ignored still match, or are asked about. |
| [Entering names](site/src/rules/entries.stet) | Text with no semicolon, tab or line break is never cut into several names. | Tests check where a name does end, and that the forms save it as it was entered. |
| [Near matches](site/src/rules/lookalikes.stet) | A near match that you confirm becomes a conflict for everyone who has that employer, and nobody else gains a tie. | Tests check the rule for initials, which near matches an answer covers, when it lapses, and the check before intake. |
| [Unanswered near matches](site/src/rules/holds.stet) | Neither the planner nor **Give and pin** newly gives anyone a case while they or their partner have an unanswered near match with it, whatever is pinned. In **Plan from scratch**, every case with no pins counts as newly given. | Tests check that the Conflicts screen asks about each one that holds someone back, and that a rerun keeps a case staffed if its own team has one. |
| [Ethical screens](site/src/rules/trails.stet) | Every conflict is listed, with the student's present partner. It needs a screen just when the conflicted person now shares another case with someone on the case's team, and all such cases are named. Stand-ins count on both cases. | Tests check who is named as the go-between, and that the planner avoids screens. |
| [Open cases](site/src/rules/obstacles.stet) | An open case has an obstacle listed just when no present pair and supervisor could take it, within the rules and with no unanswered near match. | Tests check which obstacles are named, and that each is real. |
| [The planner](site/src/planning/planner.stet) | It changes no student, supervisor, case or pin. It leaves a case open only if none of the pairs that it ends with could be given it, though other pairs might. [Its report](site/src/rules/changes.stet) has every change of partner or team in the latest run. | Tests check that it pairs everyone it can and evens out the hours, and that a staffed case with a pin stays staffed, even from scratch. They also check its priorities, that it avoids stand-ins, and how few cases it moves or hands over. |
| [Edits](site/src/rules/term.stet) | An edit keeps each pair and team that's still within the rules, and takes no team off a case that it could be given straight back. [Removing someone's pins](site/src/rules/clinic.stet) when they leave takes off nobody else's. | Tests check which of two teams stays when their hearings clash. |
| [Give and pin](site/src/planning/placing.stet) | It gives the case to that pair, pins it to them, and leaves every other case's team alone. | Tests check that it's offered whenever the rules allow, and which supervisor the case gets. |
| [Hand over cases](site/src/rules/takeover.stet) | Each of a supervisor's staffed cases goes to the colleague, unless he has a conflict or an unanswered near match with it. Each that goes keeps its pair and its pins to students, and is pinned to him. No pair changes, no case reopens, and every other team, pin and record stays as it was. The lists of which cases go, and which stay and why, are right. | Tests check who is offered the button. |
| [Hearings](site/src/rules/docket.stet) | Every hearing is listed. If its case is staffed, at least one of the pair goes, and nobody who has an exam. No student has two on a day. An interpreter is asked for just when no student who goes speaks the language. | Tests check that everyone who's free is listed, and which way partners split up. |
| [Who attends](site/src/rules/cover.stet) | No supervisor attends a hearing on a day away, two on one day, or one in a case that they're conflicted on. Nobody stands in while their near match with the case is unanswered. Your choices are kept. Given those and the present teams, each day has as many hearings covered as it can, and then as many as it can by their own supervisors. Each staffed hearing that has nobody is listed, and each reason that's given for it is true. | Tests check that ties stay put on a reload, that every supervisor has a reason and which comes first, and the count of "Hearings covered". |
| [Your choices of who attends](site/src/rules/term.stet) | You're offered just those whom the rules allow and whom you haven't chosen for another hearing that day. Making a choice or taking it off changes no team and no other choice. An edit, a run, **Give and pin** and **Hand over cases** end a choice just when the rules no longer allow it. [Each that ends](site/src/rules/changes.stet) is listed for the notice, unless you removed its case, or removed its hearing and added no other. | Tests check that a run doesn't end a choice by taking the case from a supervisor who has a near match. |
| [Saving](site/src/rules/term.stet) | A clinic is checked against the rules as it's loaded. If this version saved it, that check drops no record, pair, team or choice. | Tests check writing and reading the saved text, the browser's storage, backups, other tabs, and every use of Undo and Redo. |
| [The whole page](site/src/app.stet) | Its code makes no network request. Opening a backup, the example or an empty clinic always goes through the step that asks "Replace this clinic?". Discarding an unreadable clinic always takes a yes in a dialog. These rest on Stet's experimental model of a page. | Tests check that the question is skipped only for an empty clinic or the untouched example, that nothing else loses your clinic or an unreadable one, and that a form asks before it parts pinned partners. |

The planner is a search, so how good its plans are is only tested.

- It matches an exhaustive search on 60 small clinics, and fully staffs one of 40 students and 100 cases.
- On 300 small clinics with pins, no plan does better at putting pinned and staffed cases first.
- On 60 clinics with clashing hearings, no other supervisors for its teams would need fewer stand-ins.
- That [no moved case could go back at no cost](#the-planner) is tested on 300 clinics of five cases and 60 of 20 to 30.
- That it hands over at most two cases when two would do is tested on 60 clinics of 20 to 30 cases, and that it couldn't take back one or two handovers is tested on 40 clinics of 40. In 300 clinics of five cases, with new cases and without, no other supervisors at all are as good with fewer handovers.

No proof says what the page draws, or that the code never panics or hangs. The screens, their totals, the forms and the roster are only tested, and so is their naming no party. So is that a press too many answers no other question and removes no other name or day, and that a bad date is kept and refused. That each screen prints all of its rows is tested, but its layout on paper has only been looked at. That a case's hours are in range is checked as they're typed or loaded.

## Other limits

- Two people with one name are always a conflict.
- A party in two cases shows only in the check before intake.
- "They're different" isn't listed afterward, and only Undo takes it back, unless it lapses.
- A case's pin looks pressed even if only its supervisor is pinned.
- The planner's report can outlast an edit, and keeps a renamed case's old name.
- The report is only of the latest run. A double click on **Run the planner** can run it twice, and the report may then say that it found nothing worth changing, though the first run changed the teams. Undo still takes those changes back.
- The page ignores today's date. A hearing counts until it's removed, and so does a finished case.
- A crash of the browser can lose the last minute of changes.

## Other rules

These add to the proved rules above, and don't repeat them.

### Entering records

- No two students can have the same name, and neither can two supervisors or two cases.
- A case has 1 to 9,999 hours, which count in full for its pair and for its supervisor.
- In the fields for parties and past employers, a comma is part of the name, typed or pasted, and needs no quotes. Enter, a semicolon, a pasted line break or tab, or leaving the field ends a name. A name that has a semicolon of its own goes in double quotes. Commas do separate languages.
- A name that's entered twice in a field is kept once, unless the second spelling would match more. Near matches don't count in that, so "Jane Doe" is dropped after "JaneDoe", and the page then doesn't ask about "J. Doe". Initials can be lost in the same way. To respell a name, click it and correct it.
- An impossible or unfinished date stays as you typed it, whatever else you do in its form, and Save refuses it until you correct it or remove it. A wholly blank date means no day.
- A double click on the × of a name or a day removes only that one.
- Escape closes a form and discards what was typed, as Cancel does.
- A student's form asks before it pins a partner who is pinned to someone else, and names both. A no leaves the form open as it was.
- An edit that rules out a team reopens its case at once, with a notice.

### Conflicts and ethical screens

- Names match regardless of case, accents, spacing, punctuation, "the", "and" and these legal endings: Co, Company, Corp, Corporation, Inc, Incorporated, Limited, LLC, LLP, LP, Ltd, PC, PLC and PLLC. Such a word is only ignored where it stands apart, so "Pepsi Co" matches both "Pepsi" and "PepsiCo", but those two don't match each other. Any other ending counts, so "Meridian Bank, N.A." against "Meridian Bank" is only a near match.
- An ending that comes before a name's first other word, not counting "the" and "and", is part of the name. So "P.C. Richard" and "L.P. Richard" are only a near match, and so are "Co Nguyen" and "Nguyen". Anywhere later it's ignored, so "Acme Inc. Pension Plan" matches "Acme Pension Plan".
- A conflict rules out a person and their present partner. Once a pair is parted, the other student can take the case, so pin the pair to prevent that.
- A conflicted person who shares other cases with someone on the case's team, such as its supervisor, needs only an ethical screen. The Conflicts screen asks for one for each such person and case.
- The Teams and Hearings screens and the roster name no party. A case's own panel, the other screens and a backup do.

### Near matches

The page asks about these under **Names that look alike**, and the check before intake mentions them.

- It asks about a name of five letters or more that's inside another, such as "Pepsi" and "PepsiCo", and about two that are one slip apart, if both have five letters or more.
- It asks about names that begin with the same two words, and about one that keeps a word whole and drops others or cuts off their ends, such as "J. Doe" and "Jane Doe".
- It asks about a name of two letters or more that spells the first letters of the other's words, in order. Each "of", "for", "the", "and" and legal ending may be counted or skipped, and here AG, BV, FSB, GmbH, LLLP, NA, NV, PA and SA are endings too. So it asks about "DOJ" and "Department of Justice", and "BOA" and "Bank of America, N.A.".
- It asks if a comma-separated part of one name matches the other or one of its parts, since someone may have typed a list. A part that's only a legal ending, such as "Inc." or "N.A.", doesn't count.

A near match isn't a conflict until you say so, and needs no ethical screen.

- While it's unanswered, a case that nobody else can take stays open, and says whose possible conflict awaits your answer. Its panel says so beside each pair that's held back.
- A question alone takes nobody off a case. The board marks a case that has a possible conflict on its team, in print too. The planner may leave that team or move the case, but gives that student no new partner on it.
- One answer covers every question about the same two names. If Ana has a tie to "John Smith", and Wren and Kite each have a "J. Smith", answering for Wren answers for Kite too.
- "They're the same" adds the party's spelling to the ties of everyone who has that employer. "They're different" holds for the cases and people that have those two names at the time. It lapses if either name is entered anywhere new, and the page then asks again about all of them.
- A double click on an answer, or a key that's held or pressed twice, gives only one answer. The focus then goes to the next question, and Tab reaches its buttons. By mouse, a click in the same place counts again after half a second.

### Who goes to a hearing

- A supervisor's languages don't count. If the student who speaks a case's language can't attend a hearing, the case is still staffed, and the page says to book an interpreter.
- A hearing gets its case's own supervisor, who attends despite an unanswered near match, or else a stand-in for that hearing alone. A tie between two arrangements goes the same way after a reload, and takes no account of ethical screens.
- Standing in changes no team, pin or hours, and isn't in the roster.
- If no supervisor can attend a hearing, its case keeps its team, and can still be newly staffed. The hearing is marked, with the first reason that applies to each supervisor: away, conflicted, awaiting your answer, or at another hearing. The Teams screen counts such hearings, "Hearings covered" leaves them out, and the calendar marks their days. An open case's hearings aren't among them, and have a mark of their own.
- You choose who attends on the Hearings screen or a case's panel. The choice lasts through runs, plans from scratch, a move to another pair, **Hand over cases**, reloads and backups. It ends, with a notice, when that supervisor is removed or no longer allowed, the hearing's date changes, or the case reopens. Removing a hearing or a case removes its choices with no notice, but removing one day and adding another in the same edit counts as a change of date.
- If you chose a case's own supervisor, and they have an unanswered near match with it, a run leaves the case with them so that your choice lasts. The choice does end if you hand that case over, since they would then be a stand-in, or if you plan from scratch and the case has no pins.

### The planner

- It puts pinned cases first, then keeps staffed cases staffed, then staffs as many as it can, and then weighs even hours against changing the teams. Anything that isn't pinned may move. **Plan from scratch** sets the unpinned teams aside first, and doesn't weigh changes. Either way, a staffed case with anyone pinned to it stays staffed.
- With an odd number of students, one stays unpaired and has no cases. The board says who.
- When a run ends, no case that it moved could go back to its old pair, alone or in exchange for a case that this pair was newly given, within the rules and with those two pairs' hours no further apart. This covers old pairs that still stand, and not **Plan from scratch**.
- In choosing supervisors, it first leaves as few hearings as it can without one, and then needs as few stand-ins as it can, changing unpinned supervisors to do so. Only then does it weigh ethical screens, including those that a stand-in brings, against even hours and changes. So it accepts a screen to save a stand-in, and never the reverse. Pin a case's supervisor if you'd rather have the stand-in.
- It hands a case to another supervisor only to cover a hearing, save a stand-in or a screen, or make hours more even. A hearing or a stand-in is worth any number of handovers, and a screen about eight. Hours that are within an average staffed case of each other are even enough, so no handover is made just for them.
- A run that staffs no new case, and moves none to another pair, hands over at most two whenever two or fewer would do. They'd do if they left no more unsupervised hearings, stand-ins or screens than its plan, and the supervisors' hours were even enough.
- A new case tends to go to a supervisor whom its pair reports to already. That alone is never a reason for a handover, though it settles a tie between two handovers.

The planner may miss the best plan, since it tries only small changes in full and searches for the rest.

- Between pairs, it tries every move of one case and every trade of two, starting both from the present teams and from its search's plan, and keeps the better result. So it may keep moves that could only be undone among three or more cases at once, or by reuniting a pair, and its moves needn't be the fewest possible.
- Between supervisors, it tries every way to hand over two cases or fewer, and every way to take back one or two of its own handovers, with its pairs and its new cases' supervisors held as they are. So a plan of four handovers or more may have some that another could do without, and so may a plan that staffs new cases.
- On a full calendar it can leave screens, and now and then a stand-in, that a longer search would avoid. So a later run may hand over cases to save one, even if nothing has changed.

### Giving out cases yourself

- **Give and pin** gives an open case the supervisor who has the fewest of its hearing days taken by a day away, a hearing of their own or your choice. Among those it prefers one who isn't standing in on those days, and then the one with the fewest hours.
- **Hand over cases** is offered for a supervisor who has a staffed case, if the clinic has another. Her cases go to the colleague at once, however uneven the hours become. A notice names them, and one Undo puts everything back. Open cases keep their pins, even to her. She stays in the clinic, so she may still stand in, and a run may give her other cases.
- Its dialog says under each colleague which cases would stay with her and why, and the notice says so again, without naming a party. A colleague who could take none of her cases is listed, but can't be chosen. The dialog follows changes in another tab, and closes if she no longer has cases or colleagues.

### Saving, backups and Undo

- Undo goes back 100 steps, until a reload or a change in another tab. A form starts over if another tab changes its record, or its student's pinned partner.
- A saved clinic or a backup is checked by today's rules as it opens, however old it is. A case reopens if its team now has a conflict, and a choice ends if its stand-in now has a question, each with a notice.
- An old clinic may have a name in pieces, such as "Smith" and "Jones & Brown LLP". Enter it again as one.
- A file that was edited by hand loses any pin that names nobody or contradicts a later one, and any choice that breaks a rule or clashes with an earlier one. A hearing that it lists twice is one hearing.
- If the saved clinic can't be read, the page says so and shows the example. That notice and the menu offer the text as a file, exactly as it was stored. The menu keeps offering it until you discard it and confirm, which can't be undone, and if there are several it numbers them. Once it's repaired, the part under "term" opens as a backup.

## Working on it

A change has to pass both of these. The second needs Chromium.

    stet prove --thorough
    stet test --thorough --scripts

A change to the code that loads a term, such as names.stet, name_words.stet or lookalikes.stet, sets off Stet's check of saved types, which takes minutes. So does `stet accept`, which has to follow it.

The code is in site/src.

- rules/ has the records and the rules. Code that chooses people for a case asks candidates.stet who may be given it.
- planning/ has the searches, whose answers the rules check. The top of planner.stet says how they fit together.
- state.stet has the saved term and its Undo. loading.stet finds what a load dropped, and unreadable.stet looks after clinics that can't be read.
- views/ has the screens. The notices are in notices.stet, and their sentences are in wording.stet.
- The tests' shared helpers are in five files that have no tests of their own. rules/fixtures.tests writes a clinic by hand, and rules/drawn.tests draws one from a seed. planning/samples.tests has larger terms, and planning/measures.tests judges a plan. views/pages.tests drives the page.

The tables, dialogs, tabs, menu, toasts, tooltips, shortcuts, suggestions, language chips, uploads, avatars and icons are Stet's own parts. MultiSelect was left out for parties and employers, because it always ends an entry at a comma, so their chips are drawn beside a Combobox. extra/sortable was left out: a pair's cases have no order, and many pairs can't take a given case, so a list that says why suits a move better than dragging does. **Hand over cases** lists colleagues as radio buttons and not in a select from widgets/menus, so that everyone's hours and conflicts can be compared without opening anything.
