# Update or New Font Name

This page is for a type designer who has changed a font, and worries about her customers' finished
layouts. It asks what changed, sets sample paragraphs in the old and the new version, and looks for
line breaks that move. Then it advises a quiet fix, an update with a warning or a new family name,
and drafts the release notes. It runs in the browser, keeps your answers there, and sends nothing
anywhere.

## Try it

The page is written in Stet, whose pages are experimental. With Stet and Node 22.15 or later, run
this in the project's folder, and open the address that it prints.

    stet run --watch

Say that you've widened the e of a font called Quay from 444 units to 464.

1. Tick **Letter widths**, and press **Continue**.
2. Type `Quay` under **Family name**, and press **Continue**.
3. Type `e` under **Character**, `444` under **Old width** and `464` under **New width**. The proof
   sheet sets four samples in both versions and in 100 column widths, and you can drag along its
   strip to see any of them. Press **Continue**.
4. Leave it that customers install an update when they choose, and press **See the advice**.

The advice is "Ship an update, with a warning." Of 400 sample layouts, 86 break differently and 14
gain or lose a line. The first reason is "Breaks move in 21.5% of the layouts. For an optional
update, 30% calls for a new name." **Copy** or **Download** gives you these notes:

```text
Quay 1.100

Before you update: documents that are set in Quay 1.000 may reflow. Keep a copy of it for finished layouts, and check any work in progress after you install this one.

What changed
- Width of e: 444 → 464 units

Example
These words are 80 units longer, at 1000 to the em. In a frame that just held them, without hyphenation or ligatures:

Quay 1.000
    every week;

Quay 1.100
    every
    week;
```

If you have the .ttf or .otf files, you needn't type any measurements. Open them with **Old file**
and **New file** on the first screen, and the page fills in the answers. Open several on either
side, and it advises on the whole family.

## What's proved, and what's only tested

What's proved holds for every input, on the terms that the rules below give.

| Subject | Proved | Only tested |
|-|-|-|
| Line breaks | Each line has just the words that fit, measured exactly in whole font units. | Making one space of a run of spaces. |
| Your answers | The two versions hold every measurement that you gave, and are otherwise the old file or the stand-in. Opening an old file replaces none that's yours. | Reading one typed character or number, the stand-in widths, and that a correct form is accepted. |
| A quiet fix | It's never advised while a change that takes room is ticked, and after one, every text breaks as it did. | |
| A new name | It's advised just when the table of advice says. Every change that takes room has a reason, and your own text never makes the advice milder. | Which characters are everyday ones, the reason about reflow, and trying your text apart from the samples. |
| Comparing files | Each changed width or pair and each removal is ticked and has its true numbers, as has the line height that changed most. Other changes that the page sees tick "Something else". Redrawing alone is quiet. | Reading font files, matching up their glyphs, some cases of several character maps, ticking "Letter shapes", and the caveats. |
| Examples | Each one keeps the rules for a true example, and the notes print its very lines. If those rules allow, one font's notes have one whenever a run of a changed character or pair takes other room. | Which characters are hidden, join or run from right to left, that a family, a space or a dash gets an example, and that your text is never quoted. |
| Choosing an example | It's from your sample, column and style, and nothing else in the notes or the advice changes. | That every column that moves can be chosen, and which lines are quoted. |
| A family | Every style is judged on its own file and answers, and the family gets the gravest advice. | Matching and refusing files, filling in each style's answers, and the table's order. |

The proofs are about text as the page sets it, which [an app may not](#limits). They say nothing
about a step that stops with an error. The screens, the wording, what's saved and keeping track of
which files you opened are only tested. [The fine print](#the-fine-print-on-the-checks) has the rest.

## The rules

### The advice

| Advice | When |
|-|-|
| Quiet fix | Only shapes were redrawn, or characters added. |
| New family name | A letter, a digit, everyday punctuation or any character that a sample uses is gone. Or breaks move in at least 30% of the sample layouts. Or the line height changes by at least 5%. If updates arrive automatically, those limits are 15% and 2%. |
| Update with a warning | Any other change that takes up room, even by one unit. |

The brief in SPEC.md sets no limits, so these are a judgment. The page is also stricter than the
brief, since a change to kerning or line height is never quiet either.

Everyday punctuation is the common Western marks, and U+0589, 05BE, 060C, 061B, 061F, 06D4, 0964,
0F0B, 104B, 1362, 17D4, 3001, 3002, 300C, 300D, FF01, FF08, FF09, FF0C, FF1A, FF1B and FF1F.

A layout is one sample in one column, and a sample that the old version can't set isn't counted. You
can add a paragraph of your own, which can only make the advice graver. The share that's held
against the limit is that of all the layouts or that of the built-in samples alone, whichever is
larger. The reason gives that share, and says so if it leaves out your text. The three figures count
every layout.

If you untick a topic, the page believes you, even after a comparison, so a changed width can end as
a quiet fix. It says so beside its advice, unless you've also deleted what was filled in.

### Setting text

Text is flush left, and each line takes all the words that fit, as in a word processor. A word ends
at a space, or after a dash that no digit or other dash follows. A line's width is the sum of its
characters' widths and of the pairs inside it.

The two versions have the measurements that you gave under the ticked topics. All else comes from
the old file, or without one from typical widths, which make the samples an estimate. Nothing that
you type can change an old width or pair that was read from the file. A removed character is set as
.notdef, at the width that you give, and its pairs go with it. It has had no kerning that wasn't
listed or read.

### Opening an old file

An old file sets the family, version and em. It also fills in each old line height and the width of
.notdef, unless that one is yours, and it touches no other answer.

- A measurement is yours once you type it, even just as the file had it, or compare two files.
- Before a comparison, emptying a field lets the next file fill it in, but only if it was empty
  before you typed, or you've since typed the very number that it had.
- If you begin on the old heights before you open any file, all three count as yours. Typing 0 as
  the line gap ends that, and leaves you just those that you typed.

If you open other old files after a comparison, even just one in place of a family's, there's no
advice until you go back to the first, compare again or start over. For one font, a file that
differs only in name IDs 1, 2, 6 and 17 counts as the same file, and the caveats stay those of the
comparison. A comparison asks before it replaces your answers, including which styles are dropped.

### Comparing two files

The two files need the same units per em. Each changed width or pair and each removal gets a row.

**Names.** If the files' family names differ and the advice is an update of either kind, a caveat
gives both, and says that the new file needs the old name. If they're the same and the advice is a
new name, it says that the file still needs renaming.

If the advice is an update and the family names don't differ, the page also compares the menu name,
the two style names and the PostScript name (name IDs 1, 2, 17 and 6). A file with no ID 17 goes by
its ID 2 there. A caveat gives the old and the new of each that differs, and says that documents may
lose the font unless the new file has the old one.

Case is ignored in all of these, as is space at either end. Nothing is said of a name that either
file lacks for Windows in US English. The advice and the notes are the same with or without a
caveat.

**Character maps.** A file can have several Unicode maps, and apps don't all read the same one. A
character is removed if all the old file's maps have it and one of the new file's doesn't, counting
only the maps whose format could hold it. The page sets text by a file's main map (the first in
format 12, or else in format 4), so what that one loses or widens gets a row too. Any other
character that a map loses, or gives a glyph of another width, is "Something else".

- Maps that disagree alike in both files are no change. If both files' maps disagree about a
  character, and some new one gives it the old width, it gets no row. Nor is a character added if
  each map that has it had it before.
- Dropping a map that another repeats is no change, unless browsers then turn to a third that lacks
  one of its characters or gives it another width.
- Any app may turn to a map that's added, so that's compared with each of the old ones.
- If a map is damaged, is there twice or is in format 2 or 8, any difference in the whole cmap is
  "Something else".

**Line height.** The page compares the heights that each font asks for (typo if it says so, and
otherwise hhea), then hhea with hhea, typo with typo, and Windows with Windows, whose line gap is 0.
Last come the heights that many Windows apps take (typo if the font says so, and otherwise Windows).
Of those that differ, it fills in the one whose total changes by the largest share of its old total,
or the earliest in a tie. The Line height step names that set, and you can type over it.

A set that's missing or totals 0 in either file isn't measured, and a difference in it is "Something
else". So is a set that differs only in a sign, or in a line gap below 0, which counts as 0. A
Windows descent over 32,768 is filled in, but there's no advice until you type over it.

**Glyphs.** Each glyph of the old file is compared with its twin in the new. Another outline or side
bearing is "Letter shapes", and a new character is just "Added characters". "Something else" is
ticked if a glyph with no character, such as .notdef or a ligature, has another width, or if any
glyph has another vertical advance.

- Outlines that differ as a whole and can't be compared glyph by glyph still tick "Letter shapes".
  That goes for an .otf's CFF outlines, even if a character was only added, for shared hinting, and
  for color and bitmap glyphs. It's also ticked for a composite glyph whose parts were renumbered.
- A glyph with no character is found by its order, its drawing or its number, and not by its name.
  If none of those finds them all, as when one is gone, "Something else" is ticked. One that has
  lost its character counts as a new glyph if it was also redrawn or renumbered.
- Substitution and positioning rules name glyphs by number. So if the font has any that haven't
  changed, each file's glyphs with no character are also compared with the other's at their numbers.
  "Something else" is ticked if those take other room, or if a character has moved to a glyph that's
  out of the old order.
- An added character may move other glyphs, and is still quiet if the unchanged rules name none of
  them, by its old number or its new one. If it pushes up one that they do name, "Something else" is
  ticked. The page reads which glyphs GSUB, GPOS, GDEF and kern name.
- It can't tell which glyphs are named by MATH, BASE, JSTF, variation data, variation sequences,
  Apple's and Graphite's tables, or a vmtx that it can't read. Nor can it for one of those four
  tables that's damaged, is in a format that it doesn't know (as is any kern but a list of pairs),
  or takes over 20 million steps to read. In such a font, inserting a character ahead of a glyph
  with no character can tick "Something else". One that moves only other characters up still looks
  like an addition, unless a table that was read names one of them.

**Pairs and other data.** Kerning is only read for Western European characters, so other pairs are
never found or counted. Whenever a comparison lists pairs, the advice and the notes both say that,
and that others may have changed too. If you untick the pairs, only the advice still says it.

Substitution, positioning or variation data that differs is "Something else", whatever else changed,
and even if it differs only to make room for a new glyph. The one exception is that listed pairs are
taken to account for differing kerning and positioning data (kern, kerx and GPOS), so they can hide
another change in those tables. Variation sequences count as substitutions, and Apple's and
Graphite's tables are compared as OpenType's are.

### A whole family

**Files.** Choose up to 24 old files and up to 24 new ones, or drop them on their buttons. A choice
replaces that side. If either side has several, it's a family, and there's no advice without both.
Styles are matched by the style names in the files (the typographic one, if there is one), ignoring
case, spaces and hyphens. A style goes by its old file's spelling.

A choice is refused whole, and changes nothing, if it has too many files, if one can't be read or
has no style name for Windows in US English, if two are the same style, if the old files' family
names differ, or if a style's two files have different ems. Old files of another family than the one
that was compared aren't held to its new files' ems, since you could then never move on to them.

**Styles.** Each matched style is compared as two files are, and has its own ticks, measurements and
descriptions. The family name, the new name or version, the delivery and your paragraph are shared.
A missing or wrong answer in any style holds up the advice.

| A style that | Gets |
|-|-|
| has both files | the advice that it would get alone. With nothing ticked, it's unchanged |
| has no new file | a new name if you say that it's dropped. Or you say that it ships unchanged |
| has no old file | a quiet fix, or a warning if its OS/2 or head table marks it as bold or italic |

**Advice.** The family gets the gravest of its styles' advice, and none if nothing changed. Shares
are never pooled. The table has the gravest first, then most layouts that break differently, then by
name, and an unchanged style ranks with a quiet fix. The reason names every style that decided it,
and gives the findings of the first three that were compared. Choose a style for the rest. The
caveats about names go by the family's advice. The one about the family name covers added styles and
those that ship unchanged, and the others name the style whose two files differ.

**Notes.** The family's old version is the highest of its old files', and you can't type over those.
A comparison fills in the new version if the highest of the new files' is above that, and the new
name if all the renamed files agree on one. A new version that any old style already has isn't used.
There's one example of line breaks and one of a page break, each from the first style in the table
that has one, unless you choose the line breaks'. Each is under its style's name and old version.

### The notes' examples

With the old file, the notes quote a sample's lines in a real column. Without it, or if no sample
will do, they use two words in a frame that just holds them, which break differently whatever the
other widths are. Your own text is never quoted. The draft never wraps an example's lines, so on a
phone they scroll sideways by themselves.

**A true example** has lines that differ in the two versions, and keeps four more rules:

1. It has no character whose width apps ignore, such as an accent alone or a soft hyphen.
2. It has no two letters of a joining script, such as Arabic, side by side.
3. It rests on no pair in a right-to-left script, unless it's just one letter and spaces, and so has
   the same pairs both ways.
4. If it has a removed character, it counts either no pair, or only pairs that were listed or read.

An example with a removed character says that it's set as an empty box, since some apps borrow it
from another font. That one, or one with a character whose kerning isn't read, says to turn kerning
off, unless it counts a pair that the page does know.

**When there is one.** There's an example of line breaks whenever a run of a listed character or
pair, as in "eeee" or "ToTo", takes other room than it did. For a letter that joins, the run is two
of it with a space between. There may be none if the four rules forbid it, if changes cancel out, or
for a special space such as the thin space. Whenever the line height differs, there's an example of
a page break, with the two numbers of lines that one frame holds.

**Choosing your own.** The proof sheet can show any column, and says so if every break survives. On
the Advice step, "Use in the notes" makes its sample and column the notes' example of line breaks,
and in a family its style too. The page says what you chose beside the notes, and "Let the page
choose" brings back its own example. Your choice is held to the same rules, so the button is off,
and says why, for a column in which no break moves, for your own text, and without the old file.

The example follows your latest measurements and names. If an edit makes it break alike in both
versions, or the old file is gone or can't set that sample, the notes are as if you hadn't chosen,
and the page says why. The choice is kept, and is used again as soon as it can be. Starting over, a
worked case or a new comparison forgets it.

### Right-to-left and joining scripts

The page sets all text from left to right, and its letters don't join. So your own text in a script
such as Hebrew or Arabic is an estimate. A pair's Left and Right are as you see them, in any script.
A pair in such a script is listed and advised on, but by the rules above it seldom gets an example,
while a changed width of one of its letters does. The notes are plain text, so a line of their list
that has a right-to-left letter is shown partly reversed.

### What's saved

A reload keeps your answers, your choice of an example and the old files, for one font or a family.

**If the storage is full,** the page says that it couldn't save, but not again after a reload.

| If the browser didn't keep | Then after a reload |
|-|-|
| one font's old file, or has another than the one that you opened last | your answers stay, and the page asks you to open the file again |
| some of a family's old files | the page names those styles, and there's no advice until you open all the old files again, which keeps your answers |
| a style's answers | there's no advice until you open the new files again |
| anything | the earlier answers come back, without the files that you replaced. For one font, a comparison that you replaced can come back with its advice. A family's can't |

**What an earlier version of the page saved** still opens.

- If that version read less of an old file than this one does, the file still sets the samples.
  You're asked to open it again before it's compared, alone or in a family.
- A comparison has only what that version found until you compare again, so it may miss a map, a
  name or a height. If it didn't record whether it found pairs, any pairs are taken to be its own.
- If that version didn't record that you typed a measurement just as the file had it, the
  measurement counts as the file's.

An earlier version can't read what this one saves.

## Limits

**Where an app may set text otherwise**

- No line ends after a dash that a digit follows, as in "4–9", though a browser's may. So an example
  with one can be printed on other lines than an app sets.
- There's no hyphenation, and no ligatures or contextual kerning. So a font's contextual kerning can
  make an example false, and the notes only rule out the other two.
- Text with no spaces or dashes, such as Chinese, is set as one line, and so is said to keep its
  breaks.
- One font's notes never name its style, so an example for the Bold may not hold in the Regular.

**Where the advice may be too mild**

- The built-in samples are in Latin letters, with lowercase. So wider letters in another script, or
  in a font of capitals, can hardly call for a new name, even with a paragraph of your own.
- A variable font is only set at its default, and the page doesn't say so. A change to its other
  weights, or a dropped instance, gets a warning at most.
- If you swap the old and the new file, a removal looks like an addition and is a quiet fix. Nothing
  points out that the version went down, and a family's notes even count up from the higher one.
- A renamed style is a quiet fix with a caveat for one font, though in a family it counts as
  missing.
- A character whose outline is deleted, but that keeps its width, counts as redrawn and not removed.
- Of OS/2, only the line heights and "use typo metrics" are compared. So a change to a weight, to
  the marks for bold and italic, to superscripts or to the right to embed is quiet.
- Hinted widths (hdmx, LTSH and VDMX) aren't compared, so new hinting is quiet, though it can move
  breaks in old Windows apps.
- A map other than the main one may give a character another glyph of the same width unseen. And the
  page doesn't know of apps that need one particular map to be there.

**Files, browsers and speed**

- WOFF files and collections aren't read. **No .otf or variable font straight from a font editor has
  been tried,** since none was at hand.
- The page has only been tried in Chromium, and what it says of Windows apps was tried in none.
- With thousands of characters removed, typing on the Advice step or in your own paragraph is slow.
  With 27,000, each key took up to 5 seconds. Opening Advice took 17 seconds when a wrong old file
  refused all the rows of a font of 39,000 characters.

## The fine print on the checks

**Your answers.** That the fields record your typing, that a family's styles keep their answers when
old files are opened, and that a comparison asks before it replaces them are only tested.

**Comparing files.** The proofs start from what was read from the two files, and end at the answers
as the comparison leaves them, before you edit any. That the advice is then about the new file takes
for granted that a character reads back as it's spelled in a row, which a test tries for every
character. There's provably no advice while the page's record says that you've opened other old
files, or that one of a family's is lost.

| Part | Proved | Only tested |
|-|-|-|
| Maps | A removal from any map is listed. Unless a topic that takes room is ticked, each old map keeps its characters and widths, or is gone and another has them. Additions are ticked just when there are any. | What each map holds, what's lost by turning to an added map or a browser's next one, and that dropping a repeated map is no change. |
| Heights | A difference is found whichever of the five ways an app chooses, and the largest is filled in. | |
| Glyphs | Unless "Something else" is ticked, .notdef's width and the characters' vertical advances are the same, and each glyph with no character has a twin that's as wide. Under unchanged rules, so is the glyph at its number, unless a character was added and no rule names that number. | That it's the right twin, other glyphs' vertical advances, that characters keep their order, which glyphs the rules name, when an added character is quiet, and filling in the new .notdef's width. |
| Other data | Another checksum ticks "Something else", with the one exception for listed pairs. | |

**Examples.** It's also proved that an example is never in a column without the old file, that one
with a removed character and no pair says to turn kerning off, and that a page break's numbers are
right. One font's notes provably have a page break whenever the line height differs. Which example
the page picks, that a two-word one holds whatever the other widths are, the one on the first
screen, and that starting over or a worked case forgets your choice are only tested.

**Families.** That a complete family gets advice, and the marks for bold and italic, are only
tested. The tests' families are made-up fonts with Liberation Serif's widths and pairs.

**Font files.** The tests read made-up fonts, and cuts of DejaVu Serif and of two weights of Source
Serif 4. They damage the cuts, compare every width and pair with HarfBuzz's, and set one example
again by its measurements. The Source Serif cuts are .otf files with Adobe's widths and kerning, but
a script made their CFF outlines from TrueType ones.

**By hand, once.** The reader agreed with HarfBuzz on the Western European widths and pairs that
were tried in 63 TrueType fonts, and on the glyphs that the rules name in 13. With 24 styles of
DejaVu Sans, a keystroke took about as long as with one.

## The code

    stet test       # runs the tests, some of them in Chromium
    stet prove      # proves the claims
    stet release    # writes the site to site/dist

It's all in site/src. The first eight of these have no vars or views.

| Where | What it does |
|-|-|
| setting/ | It measures text and breaks it into lines. |
| opentype/ | It reads font files. real_fonts/ has the tests' fonts and their licenses. |
| interview/ | It holds the answers, and reads them into measurements. Start at interview.stet. |
| comparison/ | It fills in the answers from two files. Start at comparing.stet. |
| advice/ | It judges a release. The limits are in verdict.stet. |
| examples/ | It finds the notes' examples. The rules for a true one are in example.stet. |
| family/ | It matches a family's styles, and judges each. |
| notes/ | It writes the notes. |
| questions/, proofing/ and result/ | These are the screens, which app.stet puts together. |
| state.stet and older_saves.stet | The first saves everything, and the second reads what earlier versions saved. |
| page_tests/ | These tests drive the page, with a file for each subject and their helpers in driving.tests. Other tests are beside their modules. |

Only proofs use interview/meaning.stet and comparison/whole_proof.stet. In the code, a *style* is
one of a family's, such as Bold, and a *genre* is serif, sans or mono.

The page uses Stet's look, data table, tabs, dialog, toasts, file button, drop zone and icons. It
leaves out extra/diff_view, which compares wording and can't draw boxes to scale, and the data
table's grid, whose cells don't look like fields to someone who has just two rows to type. Styles
are switched by a plain select, since 24 tabs don't fit a phone, and a combobox would ask for
typing. The draft isn't an extra/code_view, which wraps either all of its lines or none.
