# Reviews

Bugs 1, 2, 7, 9 and 10 have since been fixed. The owner settled the other bugs and the questions as limits, which README.md gives.

## 2027-01-08, at e255ec0

Six bugs, each seen in the built page in Chromium. Unless it's said otherwise, the page gave no warning, and its revisit list said "No plot that you've walked needs another look."

**What I tried.** About 150 lists written by hand, with odd places, headings, quotes, dates, kin, other alphabets and lists pasted twice. Then editing a ticked line and changing it back, undoing a paste, reloading, printing, full and damaged storage, and up to 6,000 plots. For the proved rules, I read the page back for 150 generated cemeteries, accepting and then withdrawing their 530 findings in random order. No entry was lost or repeated, no burial was called empty, no short run was skipped, and each form came back as it was. 200 pairs of junk lists caused no panic. I didn't try a killed browser, two tabs at once or any other browser.

### Bugs, worst first

**1. A plot that the notes give a stone or a mound is called empty, if it's the second of two on a line.**

    A1, Josiah Pennick, 1868        Row A
    A2, Ann Clark, 1873             1 Josiah Pennick 1868
    A5, Lydia Sowerby, 1876         2 & 3 Ann Clark 1873
                                    5 Lydia Sowerby 1876

- Right: A3 is to be revisited. The clerk noted a stone on it, and README.md's limits say that the second plot of `A3 & A4` is a possible burial.
- Seen: A3 is "No stone, no record", and counts under "No known burial". `A2 & A3` and `A2-3` do the same. With a register of `A1, Tom Dunn, 1890` and `A2, vacant`, the note `A1 & A2 Tom Dunn 1890` leaves A2 an "Empty plot".
- Likewise, with `2 Ann Clark 1873` and then `3 & 4 no stone, two low mounds`, A4 is "No stone, no record", though a gap with a remark is never to be called empty. Only A3 is revisited, as a stone that's "Not registered here".

**2. A wife or a child is matched to the man whom the line mentions, if the kinship is shortened or isn't a word that the page knows.** The register is `A1, John Hale, 1890`, and the note is any of these:

    A1 Mary, w. of John Hale 1890
    A1 Mary, wid. of John Hale 1890
    A1 Mary, d. of John Hale 1890
    A1 Thomas, s. of John Hale 1890
    A1 Baby of John Hale 1890

- Right: no match, and A1 is revisited, as it is for `wife of` and `w/o`. These are other people, and README.md says that its rule for `wife of` holds "with other kin".
- Seen: "Close match. One name is shortened." It's the same with the register's `Thomas, s. of John Hale, 1890` against John's stone. The register's `John Tasker's child, 1890` matches the stone `John Tasker 1890`, with "The spelling differs."

**3. Words after a husband's name give his wife the wrong surname.** The note is `A1 Mary, wife of John Hale, of this parish, 1890`.

- Right: she's Mary Hale, as README.md says, so she matches Mary Hale and not Mary Dunn.
- Seen: against `A1, Mary Dunn, of this parish, 1890`, it's "Close match. One name is shortened." Against `A1, Mary Hale, 1890`, it's "Uncertain", and is revisited. And `Mary, wife of John Hale of Leeds 1890` is an exact "Match" for `Mary Leeds, 1890`.

**4. Two different years of death match.** The register is `A1, John Hale, died 1891`, and the note is `A1 John Hale died 1890`.

- Right: "Uncertain. The years differ.", as it is under a column titled `Died`. README.md says that "two years of death have to agree".
- Seen: "Close match. Buried the next year." So is `John Hale, 1820-1891` against `John Hale 1820-1890`.

**5. A burial in brackets after a row's name vanishes, and its plot is called empty.** This is a rare way to write one.

    A1, Josiah Pennick, 1868            A1 Josiah Pennick 1868
    Row A (plot 2, Ann Clark, 1873)     A3 Lydia Sowerby 1876
    A3, Lydia Sowerby, 1876

- Right: Ann is at A2, or her line is listed as having no place and A2 is a possible burial. SPEC.md says that every entry appears once, and that a plot with a registered burial is never shown as empty.
- Seen: she's nowhere on the form, and A2 is "No stone, no record". `Row A, Ann (plot 2, 1873)` does the same.

**6. Each decision freezes the page where many burials share a year, as in a war cemetery.** The register has rows of 40 different names, all of 1917. The notes count the same stones, but miss the third of each row, so each row has one finding.

- Right: about as fast as with the years spread over two centuries. README.md gives a third of a second for a decision with 2,000 plots.
- Seen: the findings are right, but these are the times. There are 50 or 150 findings to decide, and I timed the first.

| Plots | Accept, mixed years | Accept, one year | Reload, mixed years | Reload, one year |
|-|-|-|-|-|
| 2,000 | 0.5 s | 5.5 s | 3 s | 7 s |
| 6,000 | 1.8 s | 34 s | 8 s | 40 s |

### For the owner to decide

These may be deliberate, and README.md gives most of them as limits. I tried each, and each can hurt. The first three matter more now that a skipped number has a line, since a plot that used to be missing now reads "No stone, no record".

- **Should a note with no place put a plot in doubt?** In bug 1's lists, with `2 Ann Clark 1873` and then `3a Tom Dunn 1890`, A3 is "No stone, no record". The line is listed above the form, but there's nothing to revisit. In a counted row, a stone with no year, such as `Tom Dunn`, is set aside too, and the page may then offer "Probably no stone" at its plot.
- **Should a skipped number be called empty when its burial may have been misfiled?** A2 is "No stone, no record" when its burial has `ditto` for its row, is in section `Olde` for `Old`, is typed with a Cyrillic А, or is written `# 2 Ann Clark 1873` or `1, Tom Dunn, 1890, also 2`. In the first three, the burial gets a sheet of its own, as a row still to walk.
- **Should a stray quote be able to take burials with it?** Under the titles `Plot,Name,Buried,"Notes`, the line `A2,Ann Clark,1873"` vanishes. It can happen among burials too, which the limits don't say. Under `Plot,Name,Buried,Notes,Fee` and `Row A`, the lines `1,Josiah Pennick,1868,"At rest`, `2,Ann Clark,1873` and `3,Lydia Sowerby,1876,kerb 6"` become one burial with a long note. Where the notes have A1 and A4, A2 and A3 are "No stone, no record".
- **Should a name alone settle a grave, when a year is there but can't be read?** `John Hale, 1890` is a close match for `John Hale 1850AD`, `18[5]0` and `18/5/50`. Under a column titled `Interred`, 1868 is a close match for 1968, and `A2,Reserved,1873` is an "Empty plot". `1820 - 90` is an exact match for a burial in 1820, and `1898-05` for one in 1898.
- **Is one word and a year enough?** `???? Hale`, `Hale, Mrs`, `M. J. Hale` and `Mrs John Hale` are all close matches for John Hale. `???? ????, Decr 1890` is one for `Ann Dunn, Decr 1890`, and `Mary, wife of John Hale, March 1890` for `Mary Dunn, March 1890`.
- **Should a second person on one line be flagged?** `A1, John Hale 1890; Mary Hale 1920` is an exact match for a stone that has only John, so nobody looks for Mary. Nor is she flagged when only the stone has her, as in `John Hale 1890, also Mary Hale 1920`.
- **Should a burial with no place put `vacant` plots in doubt?** With the line `Ann Clark, 1873` in the register, `A2, vacant` is still an "Empty plot".
- **Should damaged saved work be pointed out?** When it's cut short, the page opens on the sample with no word of it. Full storage does get a warning.

## 2027-01-08, a second look, at a45ef4f

Seven more bugs, each seen in the built page in Chromium. They're numbered on from the six above, since the code hasn't changed. Where a stone is matched wrongly, the page gave no warning, and its revisit list said "No plot that you've walked needs another look."

**What I tried.** About 140 lists written by hand: lines added to a pasted spreadsheet, kin, worn and numeric dates, and rows walked backward, twice or from the middle. These found nothing wrong:

- **Slips with a known answer.** In 300 generated rows with unmarked or unused plots, accepting every finding put 4,111 of 4,121 stones on their true plots. Nine misses were in rows that meet README.md's limits, with a slip of more than ten or of one last stone. The tenth was left beside a namesake, as "Uncertain".
- **Saving and typing.** Two tabs kept each other's edits, decisions and ticks. Fast typing lost nothing, and files that aren't UTF-8 were refused with a message, unless they were UTF-16 with no mark, which gave a line with no place.
- **Paper and size.** I looked at the first three pages of the form and of the list as PDFs, and at a phone's width. With 1,400 plots in one row, a decision took about a second, and with 3,000 about three.

I didn't try another browser.

### Bugs, worst first

**7. A burial that's added to a spreadsheet with sections can leave its plot called empty.** The last line here is written just as the hint above the register says.

    Section,Row,Plot,Name,Buried        Section Old
    Old,A,1,Josiah Pennick,1868         A1 Josiah Pennick 1868
    Old,A,2,vacant,
    A2, Ann Clark, 1873

- Right: Old's A2 is to be revisited. SPEC.md says that a plot with a registered burial is never shown as empty, and this line names A2 and no section.
- Seen: A2 is an "Empty plot". No line is listed as having no place, and there's nothing to revisit. A nameless burial is at plot `ANN CLARK/1873` of "Section A2", a row that's still to walk.
- Likewise, with Old's A3 in both lists and no line for A2, adding `A,2,Ann Clark,1873` leaves A2 as "No stone, no record". That line is listed as having no place, and the page says that "it could belong to any plot". README.md says that such a line puts skipped numbers in doubt.

**8. The Tab key types two spaces, so a line can't be typed into a register that was pasted from a spreadsheet.** Paste the register's first two lines, where → is a tab, and type the third with the Tab key.

    Plot→Surname→Forenames→Buried       A1 Josiah Pennick 1868
    A1→Pennick→Josiah→1868              A2 Ann Clark 1873
    A2→Clark→Ann→1873

- Right: the list has what she typed, and A2 is a "Match". SPEC.md says that both lists stay exactly as entered.
- Seen: it's saved as `A2  Clark  Ann  1873`. A2 is "(no name given)" and "Uncertain", and she's told to read the stone again.
- Under `Section→Row→Plot→Name→Buried`, with A1 and A3 of section 2 in both lists, typing `2→A→2→Ann Clark→1873` leaves A2 as "No stone, no record", with nothing to revisit. The line is listed as having no place, because "Its plot is blank."

**9. A child is matched to a parent, or a wife to her husband, even with `son of` or `wife of` in full.** This is near bugs 2 and 3, but here the person has a surname, and the relative has none.

| Register | Stone | Seen |
|-|-|-|
| `Mary Hale, 1890` | `Thomas Hale, son of John and Mary, 1890` | Close match. One name is shortened. |
| `John Hale, 1890` | `Mary Hale, wife of the late John, 1890` | The same |
| `Hale, wife of John, 1890` or `Hale, son of John, 1890` | `John Hale 1890` | Close match. There's only one name to go by. |

- Right: no match, as for `Mary Hale, wife of John` and `wife of John Hale`. README.md says that kin are read as themselves, and are uncertain with no name of their own.
- Where Mary and Thomas are both registered in the grave, the first stone is matched to Mary, and Thomas is "Burial, not on the stone". Against `Thomas Henry Hale, 1890` it's "Uncertain", though a plain `Thomas Hale 1890` is a close match.

**10. One worn letter between a stone's two years makes the page compare the year of birth.** The stone is any of these:

    A1 John Hale 5 Jan 1820 - 3 M?rch 1890
    A1 John Hale 5 Jan 1820 - ?? Mar 1890
    A1 John Hale 1820 d?ed 1890

- Right: it matches `A1, John Hale, 1890` and not `A1, John Hale, 1820`, as it does with `3 March` or `died`. Both years are legible, and SPEC.md has her write `?` for whatever is worn.
- Seen: it's an exact "Match" for the man buried in 1820. Against its own burial it's "Uncertain. The years differ." `John Hale 1820 † 1890` does the same.

**11. A month, a rank or `Jr` stands in for a first name that differs.** README.md's limits have a month agreeing with the same month, but not with a name or an initial.

| Register | Stone |
|-|-|
| `J. Hale, 1890` | `Mary Hale June 1890` or `Tom Hale Jr 1890` |
| `P. Hale, 1917` | `Pte Tom Hale 1917` |
| `Mary Hale, 1890` | `John Hale Mar? 1890` |

- Right: "Uncertain. Only part of the name agrees.", as `J. Hale` is against `Mary Hale 1890` or `Mary Hale 3 June 1890`. The first names can be read, and they differ.
- Seen: each is a "Close match".

**12. A counted stone that begins with its date is misnumbered, and no later stone in the row is counted.**

    A1, Josiah Pennick, 1868        Row A
    A2, Ann Clark, 1873             Josiah Pennick 1868
    A3, Lydia Sowerby, 1876         9/3/1873
                                    Lydia Sowerby 1876

- Right: it's stone 2, and Lydia matches, as with `9 March 1873`. README.md says that a date with no name before it is the next stone in such a row, and that a stone is counted however little of it can be read.
- Seen: it's stone 9, and A4 to A8 are added as "No stone, no record". Lydia's line is listed as having no place, and A2 and A3 are "Burial, no stone found". `9 M?rch 1873` does the same, and `1873, name worn away` is put at A1873.

**13. A date in figures after a plot's bare number is taken for the plot.**

    Row 2                               Row 2
    1, 12/03/1868, Josiah Pennick       1 Josiah Pennick 1868
    2, 09/06/1873, Ann Clark            2 Ann Clark 1873

- Right: two matches, as with `9 June 1873`. The comma is where README.md says to put it.
- Seen: Josiah matches, but Ann is a "Burial, no stone found" at 2/9, and her stone is "Not registered here". 2/3 to 2/8 are added as "No stone, no record". It happens to the plot that has its row's number. Without the headings it happens to both lines, which are filed at 1/12 and 2/9.

### For the owner to decide

- **Should a gap just before a slip get the warning that a worn stone gets?** The register has Josiah, Ann, `vacant`, Enoch and Harriet at A1 to A5. The counted notes have Josiah, `no stone, a low mound`, Enoch and Harriet. Once the finding is accepted, A2 is settled, A3 is an "Empty plot" and there's nothing to revisit, though the mound could be on either.
- **Should a worn year of death hide a legible burial?** Under `Plot,Name,Died,Buried`, the line `A1,John Hale,18??,1850` is a close match for `John Hale 1890`. With `????` for the death, the years differ.
- **Should whoever put up a stone be matched to it?** `Erected by John Hale in memory of his wife Mary 1890` is a close match for `John Hale, 1890`.
- **Should `Miss` agree with `Mrs` or `Widow`?** `Miss Ann Hale, 1890` is an exact match for `Mrs Ann Hale 1890`, and a close one for `Widow Hale 1890`.
- **Should a finding be offered if it gains no match?** Where two stones are read again under a second `Row A`, the page offers "The numbering probably slips at stone 4, and none of the next two then match."
- **Is it all right that a crash loses a minute?** README.md gives this limit. A line typed 2 seconds before I killed the browser was gone, with no word of it. One typed 65 seconds before was kept.
