# Law Clinic Case Teams

A web page that gives each of a law clinic's cases a pair of students and a supervisor, around conflicts of interest, languages, hearings and exams. It has no server: what you enter stays in your browser, unencrypted, so download a backup from the menu now and then.

It's written in Stet, whose pages are experimental, and has only been tried in Chromium.

## Using it

A first visit shows a made-up clinic. Try things on that, or choose **Start your own clinic**.

1. Enter the **Students**, **Supervisors** and **Cases**.
2. On **Teams**, choose **Run the planner**. Click a case to see what stops each pair from taking it, or to give it to one yourself.
3. **Pin** the partners and teams that have begun work. Run the planner again as cases arrive. It lists what it changed, and there's Undo.
4. **Conflicts** follows each conflict through partners and shared supervisors, asks about names that nearly match, and checks a party before you take a case. **Hearings** says who can go to each.

## The rules

**Proved,** for every set of teams that the page can hold, whether it came from the planner, an edit or a file:

- Every staffed case has exactly two different students and one supervisor, all of them in the clinic.
- Those two are partners, and no student has a second partner.
- None of the three has a past employer whose name matches a party's. So nobody is on a case that they're conflicted on, and neither is their partner. Which spellings count as a match is only tested.
- One of the two speaks each language that the case needs, by the same matching.
- On any day, a pair has no more hearings than it has students without an exam.
- A staffed case has everyone who is pinned to it, and a pinned partner is never paired with anyone else. A pin never overrides the rules above: the case stays open instead.

It's also proved that an open case is never refused when it's offered to a present pair and a supervisor who keep those rules, that its list of obstacles is empty only if such a team could take it now, and that the planner never alters what was entered. The claims are in [term.stet](site/src/rules/term.stet), [promises.stet](site/src/rules/promises.stet), [obstacles.stet](site/src/rules/obstacles.stet) and [planner.stet](site/src/planning/planner.stet).

The rule that cuts a field's text into parties or employers is proved to leave whole any text that has no semicolon, tab or line break ([entries.stet](site/src/rules/entries.stet)).

**Only tested:**

- How good a plan is. The planner is a search, and may miss the best one. It matches an exhaustive search on 60 small clinics, and fully staffs one of 40 students and 100 cases.
- That each case which the planner leaves open has an obstacle, that pinned partners are always paired, and that an edit leaves alone the teams that it doesn't rule out.
- Which obstacles are named, the near matches, the ethical screens, who attends a hearing, and the totals.
- Where a name does end, and that the forms save each name as it was entered.
- All that the page draws, its forms, Undo, saving, backups and the roster. The printout has only been looked at.

**Other rules that you'd notice:**

- In the fields for parties and past employers, a comma is part of the name, typed or pasted, and needs no quotes. Enter, a semicolon, a pasted line break or tab, or leaving the field ends a name. A name that has a semicolon of its own goes in double quotes. Commas do separate languages.
- Someone may still type a list with commas. So where a party and an employer don't match, but a comma-separated part of one matches the other or one of its parts, the page asks under **Names that look alike**, and the check before intake mentions it. A part that's only a legal ending, such as "Inc." or "N.A.", doesn't count.
- Saved clinics and backups open with the names that they have. If one has a name in pieces, such as "Smith" and "Jones & Brown LLP", enter it again as one.
- Names match regardless of case, accents, spacing, punctuation, "the", "and" and endings such as "Inc.". A near match isn't a conflict until you say so. The page knows nothing of subsidiaries or ties that weren't entered, so it doesn't replace the clinic's own conflict check.
- A conflict rules out a person and their partner, and a shared supervisor needs only an ethical screen. The page asks for one when a conflicted person shares other cases with that case's supervisor or pair, and the planner tries to avoid that in choosing supervisors.
- A conflict doesn't follow a former partner. Once a pair is parted, the other student can take the case. Pin the pair to prevent that.
- A student attends one hearing a day.
- With an odd number of students, one stays unpaired and has no cases. The board says who.
- A supervisor's languages don't count, so one of the pair has to speak each. If that student can't attend a hearing, the case is still staffed, and the page says to book an interpreter.
- An edit that rules out a team reopens its case at once, with a notice.
- The planner puts pinned cases first, then keeps staffed cases staffed, then staffs as many as it can, and then weighs even hours against changing the teams. Anything that isn't pinned may move. **Plan from scratch** sets the unpinned teams aside first.
- The page ignores today's date. A hearing counts until it's removed, and so does a finished case.
- A case has 1 to 9,999 hours, which count in full for its pair and for its supervisor. No two students, supervisors or cases can be given the same name.
- The Teams and Hearings screens and the roster name no party. A case's own panel, the other screens and a backup do.
- Undo goes back 100 steps, until a reload or a change in another tab. A form starts over if another tab changes its record.

## Working on it

    stet run --watch                  # serves the page, and needs Node 22.15 or later
    stet prove --thorough
    stet test --thorough --scripts    # needs Chromium

In site/src, rules/ has the records and the rules, planning/ has the search, whose answers the rules check, state.stet has what's saved, and views/ has the screens.

The tables, dialogs, tabs, menu, toasts, tooltips, shortcuts, suggestions, language chips, uploads, avatars and icons are Stet's own parts. MultiSelect was left out for parties and employers, because it always ends an entry at a comma, so their chips are drawn beside a Combobox. extra/sortable was left out: a pair's cases have no order, and many pairs can't take a given case, so a list that says why suits a move better than dragging does.
