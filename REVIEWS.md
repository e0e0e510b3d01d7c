# Reviews

## 2027-01-08, at c3bacaa

I built the site and drove it in Chromium. I tried about 70 pasted glossaries; verb forms against plurals, longer names, notes and departments; odd signs in terms and addresses; rewording, replacing and restoring a glossary that has marks and notes; two tabs; full storage, which is reported; and 25 generated glossaries in odd Unicode with random presses. No proved rule broke, nothing panicked, and "Fold back" was always exact. With 3,000 entries that lead to each other, "Unfold all" took 9 s and the other steps under 2 s. A message of 120 KB took 3 s.

### Bugs, worst first

None of these is under "What's still misread" in README.md. Those in a paste can be seen in the preview's rows, but raise no warning unless I say so.

1. **An abbreviation's full name is split at its commas, so other words take its definition.** Paste this, and send "Depreciation rose." from Finance.

       [General]
       Depreciation: The loss of an asset's value over time.
       [Finance]
       EBITDA (Earnings before interest, taxes, depreciation, and amortization): A measure of profit.

   It should unfold to the general meaning, since Finance doesn't define Depreciation. It gives "Depreciation (A measure of profit)", with no choice to make. The preview joins the pieces with commas again, so it looks right. Likewise "RACI (Responsible, Accountable, Consulted, Informed): A chart of who does what." gives "Keep me informed (A chart of who does what)." And "SG&A (Sales, General and Administrative): Our overhead." is filed under Sales, though it's general, so in Finance it waits for her choice.

2. **A plain department or letter directly above a term swallows that term.**

       Sales
       Lead
       Someone who might buy.
       Quota
       A target.

       Engineering
       Lead
       The engineer who guides a team.
       Deploy
       Put code live.

   This has a Lead in each of two departments. README.md reads names on lines of their own as terms, and Sales and Engineering as usual departments. The page makes four general entries, among them "Sales: Lead Someone who might buy.", and has no Lead at all, so "Ask the lead." gets "Only familiar words remain." With the letters A and B in those places, as in an alphabetical list, each letter becomes a term and its first entry is lost. With a blank line after each department and entry, the terms are found, but the departments are reported as left out and everything is general.

3. **A definition is cut short at a wrapped line that begins with a capital, and the rest becomes an entry.**

       Runway: How many months our cash will last, as worked out by the
       Finance team from last quarter's burn rate and the
       ARR that we expect to keep.
       Burn rate: What we spend in a month.

   Runway should have all three lines, since README.md says that line wraps are taken out. It ends at "by the", so it no longer leads to Burn rate, and there's an entry called "Finance team from last quarter's burn rate and the". If the second line has over ten words, it and the third are reported as left out. A list does the same: "Qualified lead: A buyer who has all of these:", with the lines "- Budget", "- Authority" and "- Need" under it, loses its list and makes the entry "Budget: Authority". Only "Need" is reported.

4. **A Markdown cell loses everything after an escaped bar.**

       | Term | Definition |
       |---|---|
       | Severity | Either high \| low, as the on-call engineer decides. |

   The definition should be "Either high | low, as the on-call engineer decides.", as Markdown shows it, or else the row should be reported. It's `Either high \`. With a Department column after it, the rest of the sentence becomes the department.

5. **A name is matched across a blank line.** On the sample, send this from Sales.

       Here's the pipeline

       Review it by Friday

   Its term is Pipeline, since "Review" begins another paragraph. The page finds only Pipeline review, unfolds it as "A weekly sync…", and offers no way to say otherwise. "Reviewing" does the same.

6. **POs and POS share their marks, as though they were one term.** README.md calls them different words, and says that a term that's defined once keeps its marks and note through rewording. Paste "POs: Purchase orders." and "POS: The till.", mark POS as known and write a note on it. Reword it to "POS: The shop's till." The mark is gone, and the note is set aside because "Its entry is no longer in the glossary." It also goes the other way: mark POS in a glossary that has only that, replace it with "POs: Purchase orders.", and she's taken to know POs.

7. **Two asterisks are deleted even where they aren't bold marks.** "Kibibyte: 2\*\*10 bytes." should be read as written, and is shown and copied as "210 bytes." In backticks, `src/**/*.js` becomes `src//*.js`.

### For the owner to decide

I saw each of these. README.md names or allows them, but they could hurt a reader.

- **Should a longer verb form beat a word that's defined itself?** With a general Account manager and Finance's Accounting, "Ask the accounting manager." from Finance unfolds as Account manager, and Accounting isn't offered. The ticket says that the entry for the word itself wins, and README.md puts the longest name first.
- **Should she be able to refuse a verb form or worked-out initials?** She can't where her department or General has the term. So "Leading the way" is a Lead, and with "Annual planning initiative" defined, "The API is down." unfolds as that, and isn't a gap.
- **Should a department keep its own verb form?** This is README.md's open question. Engineering's "shipping" offers only Operations' Shipping, and with "Always take a word's only meaning" it's taken unasked. Her own note on "closing" in Marketing likewise takes that word from Sales' Close.
- **Is a name of six capitals an abbreviation?** It is as a gap, but not as an entry, so "IMPACT: Our sales method." explains "We were impacted."
- **Should a phrase that she has typed in stay a gap where it overlaps a name?** Type in "churn rate" and know Churn, and "Our churn rate rose." gets "Only familiar words remain." while her question is open.
- **Should a mark and a note return to the definition that they were made on?** Mark and note "Lead: A buyer.", change it to "Lead: A metal.", and then paste both. The metal is known and has her note, and the buyer has neither.
- **Should every parenthesis give another name?** "Bonus (annual): Extra pay." gives "Book your annual (Extra pay) leave."
- **Should the preview warn of a column that it passes over, or of an odd department?** Columns titled "Departments", "Abbreviations" and "Full name" are dropped without a word. Cells with no header that give an acronym, its full name and a definition make each full name a department. "Page 3 of 9" between two entries becomes one too.
- **Should an answer be guarded until it's saved?** If she has a note's form open in two tabs, the later save replaces the other's words without asking.
