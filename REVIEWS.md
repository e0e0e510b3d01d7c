# Reviews

Since these reviews, bugs 1, 2 and 3 of the first and bugs 1 and 3 of the second have been fixed, and the other eleven are open. The owner has decided that a department keeps its own verb form, and the other questions as the page behaved.

## 2027-01-08, at c3bacaa

I built the site and drove it in Chromium. I tried about 70 pasted glossaries; verb forms against plurals, longer names, notes and departments; odd signs in terms and addresses; rewording, replacing and restoring a glossary that has marks and notes; two tabs; full storage, which is reported; and 25 generated glossaries in odd Unicode with random presses. No proved rule broke, nothing panicked, and "Fold back" was always exact. With 3,000 entries that lead to each other, "Unfold all" took 9 s and the other steps under 2 s. A message of 120 KB took 3 s.

### Bugs, worst first

None of these is under "What's still misread" in README.md. Those in a paste can be seen in the preview's rows, but raise no warning unless I say so.

1. **An abbreviation's full name is split at its commas, so other words take its definition.** Paste this, and send "Depreciation rose." from Finance.

       [General]
       Depreciation: The loss of an asset's value over time.
       [Finance]
       EBITDA (Earnings before interest, taxes, depreciation, and amortization): A measure of profit.

   It should unfold to the general meaning, since Finance doesn't define Depreciation. It gives "Depreciation (A measure of profit)", with no choice to make. The preview joins the pieces with commas again, so it looks right. Likewise "RACI (Responsible, Accountable, Consulted, Informed): A chart of who does what." gives "Keep me informed (A chart of who does what)." And "SG&A (Sales, General and Administrative): Our overhead." is filed under Sales, though it's general, so in Finance it waits for her choice.

2. **A plain department or letter directly above a term swallows that term.**

       Sales
       Lead
       Someone who might buy.
       Quota
       A target.

       Engineering
       Lead
       The engineer who guides a team.
       Deploy
       Put code live.

   This has a Lead in each of two departments. README.md reads names on lines of their own as terms, and Sales and Engineering as usual departments. The page makes four general entries, among them "Sales: Lead Someone who might buy.", and has no Lead at all, so "Ask the lead." gets "Only familiar words remain." With the letters A and B in those places, as in an alphabetical list, each letter becomes a term and its first entry is lost. With a blank line after each department and entry, the terms are found, but the departments are reported as left out and everything is general.

3. **A definition is cut short at a wrapped line that begins with a capital, and the rest becomes an entry.**

       Runway: How many months our cash will last, as worked out by the
       Finance team from last quarter's burn rate and the
       ARR that we expect to keep.
       Burn rate: What we spend in a month.

   Runway should have all three lines, since README.md says that line wraps are taken out. It ends at "by the", so it no longer leads to Burn rate, and there's an entry called "Finance team from last quarter's burn rate and the". If the second line has over ten words, it and the third are reported as left out. A list does the same: "Qualified lead: A buyer who has all of these:", with the lines "- Budget", "- Authority" and "- Need" under it, loses its list and makes the entry "Budget: Authority". Only "Need" is reported.

4. **A Markdown cell loses everything after an escaped bar.**

       | Term | Definition |
       |---|---|
       | Severity | Either high \| low, as the on-call engineer decides. |

   The definition should be "Either high | low, as the on-call engineer decides.", as Markdown shows it, or else the row should be reported. It's `Either high \`. With a Department column after it, the rest of the sentence becomes the department.

5. **A name is matched across a blank line.** On the sample, send this from Sales.

       Here's the pipeline

       Review it by Friday

   Its term is Pipeline, since "Review" begins another paragraph. The page finds only Pipeline review, unfolds it as "A weekly sync…", and offers no way to say otherwise. "Reviewing" does the same.

6. **POs and POS share their marks, as though they were one term.** README.md calls them different words, and says that a term that's defined once keeps its marks and note through rewording. Paste "POs: Purchase orders." and "POS: The till.", mark POS as known and write a note on it. Reword it to "POS: The shop's till." The mark is gone, and the note is set aside because "Its entry is no longer in the glossary." It also goes the other way: mark POS in a glossary that has only that, replace it with "POs: Purchase orders.", and she's taken to know POs.

7. **Two asterisks are deleted even where they aren't bold marks.** "Kibibyte: 2\*\*10 bytes." should be read as written, and is shown and copied as "210 bytes." In backticks, `src/**/*.js` becomes `src//*.js`.

### For the owner to decide

I saw each of these. README.md names or allows them, but they could hurt a reader.

- **Should a longer verb form beat a word that's defined itself?** With a general Account manager and Finance's Accounting, "Ask the accounting manager." from Finance unfolds as Account manager, and Accounting isn't offered. The ticket says that the entry for the word itself wins, and README.md puts the longest name first.
- **Should she be able to refuse a verb form or worked-out initials?** She can't where her department or General has the term. So "Leading the way" is a Lead, and with "Annual planning initiative" defined, "The API is down." unfolds as that, and isn't a gap.
- **Should a department keep its own verb form?** This is README.md's open question. Engineering's "shipping" offers only Operations' Shipping, and with "Always take a word's only meaning" it's taken unasked. Her own note on "closing" in Marketing likewise takes that word from Sales' Close.
- **Is a name of six capitals an abbreviation?** It is as a gap, but not as an entry, so "IMPACT: Our sales method." explains "We were impacted."
- **Should a phrase that she has typed in stay a gap where it overlaps a name?** Type in "churn rate" and know Churn, and "Our churn rate rose." gets "Only familiar words remain." while her question is open.
- **Should a mark and a note return to the definition that they were made on?** Mark and note "Lead: A buyer.", change it to "Lead: A metal.", and then paste both. The metal is known and has her note, and the buyer has neither.
- **Should every parenthesis give another name?** "Bonus (annual): Extra pay." gives "Book your annual (Extra pay) leave."
- **Should the preview warn of a column that it passes over, or of an odd department?** Columns titled "Departments", "Abbreviations" and "Full name" are dropped without a word. Cells with no header that give an acronym, its full name and a definition make each full name a department. "Page 3 of 9" between two entries becomes one too.
- **Should an answer be guarded until it's saved?** If she has a note's form open in two tabs, the later save replaces the other's words without asking.

## 2027-01-08, at 49bbdd9

The code is the same as in the review above, so its bugs stand, and I looked elsewhere. I drove the released site in Chromium, and tried about 40 more pastes; short codes, apostrophes, times and links in messages; choices against capitals and senders; a typed word before and after its note; the search, the trail and Back; and a phone's width. I opened files that were empty, cut short, binary or in other encodings, and picked and dropped one over a draft. I saved marks and choices in builds of 0728e4e and a191845, and they held in this one and through an edit. With 3,000 entries as CSV, headings or bare names, pasting, using, marking and listing circles each took under a second. Nothing panicked.

### Bugs, worst first

None of these is under "What's still misread" in README.md. Bugs 3, 4, 5, 7 and 9 can be seen in the preview's rows, but raise no warning.

1. **The plural of a code such as P0 is missed, and passes as familiar.** With "P0: A fault that stops everything.", send "We have two P0s." It should have 1 term to unfold, since SPEC.md has plurals spotted and README.md gives an abbreviation's plural a small s. It gets "Only familiar words remain.", though "We have a P0." unfolds. An entry with that sentence is "Easy next", and "W2s" is missed too. If she types P0 into Questions, "P0s" is a gap until she answers, and then has neither a mark nor her note.

2. **One choice covers both an abbreviation and the ordinary word that it spells.** Paste this, and send "It is safe to sign the SAFE." from "I don't know".

       [Legal]
       SAFE: A promise of future shares.

   It says "2 words need your choice." Call "safe" ordinary. "SAFE" should still wait, since README.md tells an abbreviation from a word by its capitals, and calls it proved that a word is ordinary only if you've said so of that word. It becomes ordinary too, and "Only familiar words remain." Then choose Legal's meaning for "SAFE", and "Unfold all" gives "It is safe (A promise of future shares) to sign the SAFE." No choice gets both right. So that proved rule holds only if "safe" and "SAFE" count as one word.

3. **A line of welcome under a plain department puts its entries in the department before.**

       Engineering
       Lead: The engineer who guides a team.

       Sales
       These are the words that our sellers use.
       Lead: Someone who might buy.
       Quota: A target.

   Sales should be a department, since README.md makes a heading a term only if no line under it looks like an entry. The page has no Sales department. It gives Engineering both Leads, Quota, and an entry called Sales. This is akin to bug 2 above, but here every entry is written as "Term: definition".

4. **Entries are lost if the colon is inside italics, or inside bold that's written with underscores.**

       Sprint: Two weeks of work.
       *Lead:* A buyer.
       *Quota:* A target.

   This has three entries, as it does with `**Lead:**` or `*Quota*:`, or else the lines should be reported. There's one, Sprint, whose definition has all three lines, and "The lead." gets "Only familiar words remain." `__Lead:__` does the same. Where every line is like that and has no full stop, they pair off, so that `*Lead:* A buyer` is a term that means `*Quota:* A target`.

5. **A heading "0-9" becomes the department of a whole alphabetical list.**

       ## 0-9
       401(k): A pension.
       ## A
       ARR: Yearly income.
       ## B
       Backlog: Work that waits.

   All three should be general, as they are if the first heading is "## #", and README.md says that a range such as "A-C" is never a department. All three are filed under "0-9", so "Check the backlog." from "I don't know" waits for her choice, as it does from any real department. "0–9" and a plain "0-9" do the same. Likewise "## 1. General" is a department that isn't General, though a plain "1. General" is read rightly.

6. **A term is spotted inside a contraction.** With "Won: A deal that has been signed.", "We won't sign it." has no term. It unfolds and copies as "We won (A deal that has been signed)'t sign it.", with either kind of apostrophe. She can't call it ordinary where her department or General has the term.

7. **A dash inside a term's brackets splits the entry there.** "Priority 1 (P1 - urgent): Fix it today." should define Priority 1. It makes the term "Priority 1 (P1", which means "urgent): Fix it today.", so "A Priority 1 fault." gets "Only familiar words remain." And "Lead [Sales - EMEA]: A buyer." makes a general term "Lead [Sales", though README.md has "Sales - EMEA" as a department.

8. **PM is taken for a time after a number that ends the paragraph before.** On the sample, send this from Product.

       The offsite is on March 3

       PM to confirm.

   PM should be Product manager, as it is with "March 13". README.md only passes over it straight after a clock time. It gets "Only familiar words remain.", as it does with no blank line. This is akin to bug 5 above.

9. **A dash that stands for "no acronym" becomes a term.**

       Acronym,Stands for,Definition
       ARR,Annual recurring revenue,Yearly income.
       -,Burn rate,What we spend.

   The last row should define Burn rate or be reported, since README.md counts a dash in place of another name as empty. Its term is "-", so "Thanks - see you." unfolds as "Thanks - (What we spend) see you." "N/A" in that cell becomes a term too.

### For the owner to decide

I saw each of these. README.md allows them or is silent, but they could hurt a reader.

- **Should "Sales & Marketing" be two departments, as "Sales/Marketing" is?** It's a third one, as is "Sales and Marketing". So if it and General each define Lead, "Call the lead." from Sales takes the general meaning, and the other isn't offered.
- **Should an empty department cell take the one above it?** A sheet with merged cells names each department once. Its other rows are then general, so Sales' Pipeline unfolds unasked in a message from Engineering.
- **Should the preview warn of these layouts?** Cells with no header, in the order department, term and definition, make Sales a term and Lead a department. A plain "Department: Sales" is an entry and leaves those under it general, though "## Department: Sales" is a heading.
- **Should a term that's written as two names go by either?** "Churn / Attrition" and "Lead(s)" are each one name, so "Churn is up." and "Two leads." get "Only familiar words remain." So does "Ask Ops." with "Operations (Ops)", since Ops is taken for its department.
- **Should a plural entry cover a singular that means something else?** Dues, Futures and Securities unfold "due", "future" and "security", and she can't refuse them.
- **Should links be left whole?** From Sales, "lead@example.com" unfolds and copies as "lead (Someone who might buy from us)@example.com", and a term in a web address does the same.
- **Should a time with seconds be a time?** From Product, "Sent 3:04:05 PM" unfolds as Product manager.
- **Should a circle stay listed once she knows one of its terms?** Circles tells her to "mark the term as known", but it stays there. The entry then says both "Only familiar words remain." and "This is among definitions that only lead to each other".
- **Should marks and notes follow a department that's renamed?** Change "[Sales]" to "[Sales team]", and she knows none of its terms, and her notes on them are set aside with no way to move them.
- **Should "Remove my glossary" remove what's quoted from it?** A question about an entry keeps the company's definition in the browser's storage, and Questions doesn't show it while the sample is in use.
