# Update or New Font Name

A release interview for type designers. It tells you whether your changes will disturb your
customers' documents, advises a quiet fix, an update with a warning or a new family name, and drafts
the release notes. It runs in the browser, keeps your answers there, and sends nothing anywhere.

1. Tick what changed. Or open the old and the new .ttf or .otf, and the page fills in the answers.
   Open several on either side, and it advises on the whole family.
2. Give the old and new measurements that it asks for. As you type, it sets four paragraphs (and one
   of yours) as measured boxes, in both versions and in 100 column widths. Drag along the strip to
   see any of them.
3. Read the advice and its reasons, and copy or download the notes. You can choose their example.

It's written in Stet, whose pages are experimental. It has only been tried in Chromium.

    stet run --watch    # serves the page, with Node 22.15 or later
    stet test           # runs the tests, some of them in Chromium
    stet prove          # proves the claims
    stet release        # writes the site to site/dist

## The advice

| Advice | When |
|-|-|
| Quiet fix | Only shapes were redrawn, or characters added. |
| New family name | A letter, a digit, everyday punctuation or any character that a sample uses is gone. Or breaks move in at least 30% of the sample layouts. Or the line height changes by at least 5%. If updates arrive automatically, those limits are 15% and 2%. |
| Update with a warning | Any other change that takes up room, even by one unit. |

Your own text can only make the advice graver. The share that's held against the limit is that of
all the layouts or that of the built-in samples alone, whichever is larger. The reason gives that
share, and says so if it leaves out your text. The three figures count every layout.

Everyday punctuation is the common Western marks, and U+0589, 05BE, 060C, 061B, 061F, 06D4, 0964,
0F0B, 104B, 1362, 17D4, 3001, 3002, 300C, 300D, FF01, FF08, FF09, FF0C, FF1A, FF1B and FF1F.

The brief sets no limits, so these are a judgment, and they're in site/src/advice/verdict.stet. The
page is also stricter than the brief, since a change to kerning or line height is never quiet
either.

## Comparing two files

**Names.** If the files' family names differ and the advice is an update of either kind, a caveat
gives both, and says that the new file needs the old name. If they're the same and the advice is a
new name, it says that the file still needs renaming. Case is ignored, and nothing is said if either
file has no name for Windows in US English. The advice and the notes are the same either way.

If the advice is an update and the family names don't differ, the page also compares the menu name,
the two style names and the PostScript name (name IDs 1, 2, 17 and 6), in the same way. A file with
no ID 17 goes by its ID 2 there. A caveat gives the old and the new of each that differs, and says
that documents may lose the font unless the new file has the old one.

**Character maps.** A file can have several Unicode maps, and apps don't all read the same one. A
character is removed if all the old file's maps have it and one of the new file's doesn't, counting
only the maps whose format could hold it. The page sets text by a file's main map (the first in
format 12, or else in format 4), so what that one loses or widens gets a row too. Any other
character that a map loses, or gives a glyph of another width, is "Something else".

- Maps that disagree alike in both files are no change. Nor is dropping a map that another repeats,
  unless browsers then turn to a third that lacks one of its characters or gives it another width.
  The page doesn't know of apps that need one particular map to be there.
- Any app may turn to a map that's added, so that's compared with each of the old ones.
- A map other than the main one may give a character another glyph of the same width unseen.
- If a map is damaged, is there twice or is in format 2 or 8, any difference in the whole cmap is
  "Something else".

**Line height.** The page compares the heights that each font asks for (typo if it says so, and
otherwise hhea), then hhea with hhea, typo with typo, and Windows with Windows, whose line gap is 0.
Last come the heights that many Windows apps take (typo if the font says so, and otherwise Windows).
Of those that differ, it fills in the one whose total changes by the largest share of its old total,
or the earliest in a tie. The Line height step names that set, and you can type over it. A set
that's missing or totals 0 in either file isn't measured, and a difference in it is "Something
else". So is a set that differs only in a sign, or in a line gap below 0, which counts as 0. A
Windows descent over 32,768 is filled in, but has to be typed over, and there's no advice until it
is.

**Glyphs.** Each glyph of the old file is compared with its twin in the new. Another outline or
side bearing is "Letter shapes", and a new character is just "Added characters". "Something else" is
ticked if a glyph with no character has another width, or any glyph has another vertical advance.

- Outlines that differ as a whole and can't be compared glyph by glyph still tick "Letter shapes".
  That goes for an .otf's CFF outlines, even if a character was only added, for shared hinting, and
  for color and bitmap glyphs. It's also ticked for a composite glyph whose parts were renumbered.
- A glyph with no character is found by its order, its drawing or its number, and not by its name.
  If none of those finds them all, as when one is gone, "Something else" is ticked. One that has
  lost its character counts as a new glyph if it was also redrawn or renumbered.
- Substitution and positioning rules name glyphs by number. So if the font has any that haven't
  changed, each file's glyphs with no character are also compared with the other's at their numbers.
  "Something else" is ticked if those take other room, or if a character has moved to a glyph that's
  out of the old order.
- An added character may move other glyphs, and is still quiet if the unchanged rules name none of
  them, by its old number or its new one. If it pushes up one that they do name, "Something else" is
  ticked. The page reads which glyphs GSUB, GPOS, GDEF and kern name.
- It can't tell which glyphs are named by MATH, BASE, JSTF, variation data, variation sequences,
  Apple's and Graphite's tables, or a vmtx that it can't read. Nor can it for one of those four
  tables that's damaged, is in a format that it doesn't know (as is any kern but a list of pairs),
  or takes over 20 million steps to read. In such a font, inserting a character ahead of a glyph
  with no character can tick "Something else". One that moves only other characters up still looks
  like an addition, unless a table that was read names one of them.

**Other data.** Substitution, positioning or variation data that differs is "Something else",
whatever else changed, and even if it differs only to make room for a new glyph. The one exception
is that listed pair changes are taken to account for differing kerning and positioning data (kern,
kerx and GPOS), so they can hide another change in those tables. Variation sequences count as
substitutions, and Apple's and Graphite's tables are compared as OpenType's are.

**Pairs.** Whenever a comparison lists pairs, the advice and the notes both say that only Western
European pairs were compared, and that others may have changed too. If you untick the pairs, the
notes leave that out along with them, and the advice still says it.

Opening an old file sets the family, version and em. It also fills in each old line height and the
width of .notdef, unless you typed that one or a comparison filled it in. If you begin on the old
heights before you open any file, all three count as yours. In answers that an earlier version of
the page saved, one that you typed counts as the file's if it's the same.

If you open a different old file after a comparison, there's no advice until you open the new file
again, go back to the first old file, or start over. One that differs only in those four names
counts as the same file, and the caveats stay those of the comparison.

A saved old file that isn't the one that your answers say was opened last counts as forgotten, and
so does one that the browser had no room for. Your answers stay, and the page asks you to open it
again. If it had no room for the answers either, a reload brings back the earlier answers, with no
file. For one font, a full storage can also bring back a comparison that you replaced, with its
advice. The page says that it couldn't save, but nothing after the reload.

A comparison that an earlier version of the page saved has only what that version found until you
compare again, so it may miss a map, a name or a height. Any pairs in it are taken to be the
comparison's. An old file that an earlier version of the page saved still sets the samples. To
compare it, you're asked to open it again.

## A whole family

**Files.** Choose up to 24 old files and up to 24 new ones, or drop them on their buttons. A choice
replaces that side. If either side has several, it's a family, and there's no advice without both.
Styles are matched by the style names in the files (the typographic one, if there is one), ignoring
case, spaces and hyphens. A style goes by its old file's spelling. A choice is refused whole, and
changes nothing, if it has too many files, if one can't be read or has no style name for Windows in
US English, if two are the same style, if the old files' family names differ, or if a style's two
files have different ems. Old files of another family than the one that was compared aren't held to
its new files' ems, since you could then never move on to them.

**Styles.** Each matched style is compared as two files are, and has its own ticks, measurements and
descriptions. The family name, the new name or version, the delivery and your paragraph are shared.
A missing or wrong answer in any style holds up the advice.

| A style that | Gets |
|-|-|
| has both files | the advice that it would get alone. With nothing ticked, it's unchanged |
| has no new file | a new name if you say that it's dropped. Or you say that it ships unchanged |
| has no old file | a quiet fix, or a warning if its OS/2 or head table marks it as bold or italic |

**Advice.** The family gets the gravest of its styles' advice, and none if nothing changed. Shares
are never pooled. The table has the gravest first, then most layouts that break differently, then by
name, and an unchanged style ranks with a quiet fix. The reason names every style that decided it,
and gives the findings of the first three that were compared. Choose a style for the rest. The
caveats about names go by the family's advice. The one about the family name covers added styles and
those that ship unchanged, and the others name the style whose two files differ.

**Notes.** The family's old version is the highest of its old files', and you can't type over those.
A comparison fills in the new version if the highest of the new files' is above that, and the new
name if all the renamed files agree on one. A new version that any old style already has isn't used.
There's one example of line breaks and one of a page break, each from the first style in the table
that has one, unless you choose the line breaks'. Each is under its style's name and old version.

**Keeping it.** A reload keeps the family. If the browser had no room for some old files, the page
names those styles, and there's no advice until you open all the old files again, which keeps your
answers. If it had no room for a style's answers, there's none until you open the new files again.
If it couldn't save anything, a reload brings back the earlier answers, without the files or the
comparison that you replaced. Other old files than those that were compared hold up the advice, even
if there's just one, until you go back to the first or compare again. A new comparison asks before
it replaces your answers, including which styles are dropped. An old file that an earlier version of
the page saved has to be opened again to be part of a family.

## Choosing the notes' example

On the Advice step, "Use in the notes" makes the proof sheet's sample and column the notes' example
of line breaks, and in a family its style too. Nothing else in the notes or the advice changes. The
page says what you chose beside the notes, and "Let the page choose" brings back its own example.

Your choice is held to the rules for every example. So the button is off, and says why, for a column
in which no break moves, for your own text, and without the old font's file.

The choice is saved with your answers, and the example follows your latest measurements and names.
If an edit makes it break alike in both versions, or the old file is gone or can't set that sample,
the notes are as if you hadn't chosen, and the page says why. The choice is kept, and is used again
as soon as it can be. Starting over, a worked case or a new comparison forgets it.

The draft never wraps an example's lines. Where they don't fit, as on a phone, they scroll sideways
by themselves.

## The rules, and how they're checked

Three limits apply to all the proofs:

- They're about text as the page sets it: from left to right, in the measurements that it holds.
  "What it takes for granted", below, says how an app may differ.
- They don't cover the screens or what's saved. So the totals, the drawings, the controls and a
  reload are only tested. So is keeping track of which files you opened and compared.
- They say nothing about a step that stops with an error, as when a check on an index or a sum
  fails.

**Line breaks are exact, in whole font units.** It's proved that:

- Every word is on one line, in order, and a word ends just at a space, or after a dash that no
  digit or other dash follows.
- No line of several words is wider than its column, and no line ends before a word that would have
  fitted. Turning the column's points into units changes neither.
- A line's width is the sum of its characters' widths and of the pairs inside it, in that version.

Making one space of a run of spaces and newlines is only tested.

**The two versions are the ones that you described.** Whenever there's advice, it's proved that:

- They hold every width, pair, height and removal that's in the form under a ticked topic, and no
  row was passed over.
- All else is the old file's or the stand-in's, but for the width that you give .notdef, and a
  removed character's pairs, which go with it.
- Nothing that you type can change an old width or pair that was read from the file.

**Opening another old file changes none of your measurements.** It's proved that a height or a width
of .notdef is yours once you type it or compare two files, and that no number of old files can then
replace it. Opening one touches no other answer but the family, version and em. That the fields
record your typing, and that a family's styles keep their answers, is only tested.

Only tested: reading one typed character or number, the stand-in widths, that a correct form is
accepted, and that a comparison asks before it replaces your answers.

**Removing a character or changing a width is never a quiet fix.** It's proved that while either is
ticked the advice is never a quiet fix, whatever is typed and however the samples fare. The same
goes for pairs, line height and "Something else". And it's proved that after a quiet fix, the two
versions that the page holds break every text alike in every column.

If you untick one of those topics, the page believes you, even after a comparison, so a changed
width can end as a quiet fix. It says so beside its advice, unless you've also deleted what was
filled in.

**A new name is advised just when the table says.** That's proved, and so is that:

- The layouts are those of every built-in sample that the old version can set.
- Every change that takes up room has a reason.
- Adding your text's layouts to the others never makes the advice milder.

Only tested: which characters are everyday ones, the reason about reflow, and the reasons' wording.
So is that your text is tried, is kept apart from the built-in samples, and changes nothing else.

**A comparison fills in what changed.** The proofs start from what was read from the two files, so
"pairs" here means Western European pairs. They end at the answers as the comparison leaves them,
before you edit any. The new file's widths and pairs are those of its main map, less what's removed.
If both files' maps disagree about a character, and some new one gives it the old width, it counts
as unchanged in the rows. Nor is one added if each map that has it had it before. It's proved that:

- A character of the old main map is listed as removed if all the old maps have it and a new one
  lacks it. And unless a topic that takes room is ticked, each old map still gives all its
  characters at their widths, or is gone and another map does.
- Whichever of the five ways an app chooses its line heights, a difference in them is found.
- Widths, pairs, removed and added characters, and heights that can be measured are each ticked just
  when they differ. Each changed width or pair and each removal has a row with its true numbers, and
  there are no other rows. The heights are those that changed most, with ties settled as above.
- The advice is about a new version with those heights, and with the new file's widths and pairs for
  the old file's characters. This takes for granted that a character reads back as it's spelled in a
  row, which a test tries for every character.
- "Something else" is ticked for a change to .notdef's width, to a character's vertical advance, to
  heights that can't be measured, or to the checksum of other data. No other change hides these,
  except that listed pairs account for kerning and positioning data.
- Unless "Something else" is ticked, each old glyph with no character, such as a ligature, has a
  twin in the new file that's just as wide. If the font has rules and they're unchanged, the glyph
  at its old number is as wide too, unless a character was added and no rule names that number.
- Two files that differ only in their drawings tick nothing but "Letter shapes".

It's also proved that there's no advice while the page's record says that you've opened another old
file than the one that was compared.

Only tested, on generated and real fonts: what each map holds, what's lost by turning to a map
that's added or to a browser's next one, that dropping a repeated map is no change, that the right
twin is found once glyphs have been added, renumbered or have lost their characters, the vertical
advance of a glyph with no character, that characters keep their order, that "Letter shapes" is
ticked, which glyphs the rules name, that added characters are quiet just if they move none of
those, that the new .notdef's width is filled in, the caveats about names and pairs, and that the
form accepts what was filled in.

**Every example really breaks differently.** The page sets each candidate in both versions, and
drops it unless the lines differ. It's proved that:

- No example gets past that check, and the notes print its very lines, each under its own version.
- Without the old file, an example is never one in a column.
- No example has a character whose width apps ignore, such as an accent alone or a soft hyphen.
- No example has two letters of a joining script, such as Arabic, side by side.
- No example rests on a pair in a right-to-left script, such as Hebrew, unless it's just one letter
  and spaces, and so has the same pairs both ways.
- An example with a removed character either counts no pair and says to turn kerning off, or has
  only pairs that were listed or read.
- An example of a page break has the two different numbers of lines that its frame really holds.

For one font, it's also proved that the notes have an example of a page break whenever the line
height differs, and one of line breaks whenever a run of a listed character or pair, as in "eeee" or
"ToTo", takes other room than it did. For a letter that joins, the run is two of it with a space
between. There may be no example if the rules above forbid it, if changes cancel out, or for a
special space such as the thin space. So a pair in a right-to-left script is listed and advised on,
but seldom gets an example, while a changed width of one of its letters does.

Only tested: that a family's notes have an example when they should, that a changed space, no-break
space or dash gets one, which characters are ignored, join or run from right to left, that a
two-word example holds whatever the other widths are, that your own text is never quoted, the
versions' names, the rest of the notes' wording, and the example on the first screen. The proof
sheet can also show a column that survives, and says that it does.

**Choosing an example changes nothing else.** All that's proved of examples above holds for yours.
It's also proved, for one font and for a family, that:

- The rest of the notes are the same text as without a choice.
- A choice that's used quotes your chosen sample, in your column and style. With no choice, or one
  that can't be used, the example is the page's own.
- A comparison forgets the choice.

It's proved that one font's advice and figures don't depend on the choice. A family's advice isn't
given the choice at all.

Only tested: that every column in which a break moves can be chosen, which of its lines are quoted,
which example the page picks by itself, that starting over or a worked case forgets the choice, and
the lines on a phone.

**A family's advice is never milder than any of its styles', and leaves no old style out.** Whenever
there's advice on a family, it's proved that:

- By the page's record, the old files that you opened last are the ones that were compared, and none
  is lost. Each file that's accepted goes under its own style.
- Every old and every added style has a row, with the advice that the table of styles above gives. A
  matched style is judged on its own old file and answers, as one font is.
- The family's advice is the gravest row's. After a quiet fix, no style is dropped, and none has a
  change ticked that takes room.
- Each example in the notes is true of a style in the table, and is printed with that style's name
  and old version.

Only tested: how style names are read and matched, the marks for bold and italic, which choices of
files are refused, that each style's answers are filled in from its own two files, that a complete
family gets advice, the order of the table, which style an example comes from, and the reasons,
caveats and the rest of the notes. The tests' families are made-up fonts with Liberation Serif's
widths and pairs. Speed was measured by hand: with 24 styles of DejaVu Sans, a keystroke took about
as long as with one.

**Reading font files is only tested.** Besides made-up fonts, the tests read cuts of DejaVu Serif
and of two weights of Source Serif 4, damage them, and compare every width and pair with HarfBuzz's.
One sets the notes' example again by HarfBuzz's measurements. The two Source Serif cuts are .otf
files with Adobe's widths and kerning, but a script made their CFF outlines from TrueType ones. **No
.otf straight from a font editor has been tried,** since none was at hand. The reader was also
compared once, by hand, with HarfBuzz on 63 TrueType fonts, and agreed on the widths and pairs of
the Western European characters that were tried. The glyphs that the rules name were compared with
HarfBuzz's in the same way on 13 fonts.

## What it takes for granted

- Text is flush left, and each line takes all the words that fit, as in a word processor. Lines
  break at spaces and after dashes. No line ends after a dash that a digit follows, as in "4–9",
  though a browser's may, so an example with one can be printed on other lines than an app sets.
- There's no hyphenation, and no ligatures or contextual kerning. So a font's contextual kerning can
  make an example false, and the notes only rule out the other two.
- Text with no spaces or dashes, such as Chinese, is set as one line, and so is said to keep its
  breaks.
- The built-in samples are in Latin letters, with lowercase. So wider letters in another script, or
  in a font of capitals, can hardly call for a new name, even with a paragraph of your own.
- Without the old font's file, typical widths stand in for those that you don't give, so the
  samples are an estimate. The notes then use two words in a frame that just holds them, which break
  differently whatever the other widths are. With the file, they quote lines in a real column.
- Text runs from left to right and its letters don't join, so your own text in a script such as
  Hebrew or Arabic is an estimate. A pair's Left and Right are as you see them, in any script. The
  notes are plain text, so a line of their list that has such a letter is shown partly reversed.
- A removed character is set as .notdef, though some apps borrow it from another font, so an example
  that has one says so. In the samples, it has had no kerning that wasn't listed or read. An example
  with such a character, or one whose kerning isn't read, says to turn kerning off, unless it counts
  a pair that the page does know.
- Kerning is only read for Western European characters, so other pairs are never listed or counted.
- A variable font is only set at its default, and the page doesn't say so. A change to its other
  weights, or a dropped instance, gets a warning at most.
- Two files need the same units per em. WOFF files and collections aren't read.
- The old file is whichever you open as that. If you swap the two, a removal looks like an addition
  and is a quiet fix, and nothing points out that the version went down.
- A character whose outline is deleted, but that keeps its width, counts as redrawn and not removed.
- Of OS/2, only the line heights and "use typo metrics" are compared. So a change to a weight, to
  the marks for bold and italic, to superscripts or to the right to embed is quiet.
- Hinted widths (hdmx, LTSH and VDMX) aren't compared, so new hinting is quiet, though it can move
  breaks in old Windows apps.
- A sample that the old version can't set isn't counted. Your own is never quoted in the notes.
- One font's notes never name its style, so an example for the Bold may not hold in the Regular.
- With thousands of characters removed, typing on the Advice step is slow. With 27,000, each key
  took about 5 seconds.

## The code

In site/src, setting/ measures and breaks text, advice/ judges a release and finds examples,
interview/ reads the answers, family/ matches and judges a family's styles, opentype/ reads font
files and notes/ writes the notes. None of those has vars or views. The screens are in questions/,
proofing/ and result/. Only proofs use interview/meaning.stet and comparison/whole_proof.stet,
and opentype/real_fonts/ has the tests' fonts and their licenses.

The page uses Stet's look, data table, tabs, dialog, toasts, file button, drop zone and icons. It
leaves out extra/diff_view, which compares wording and can't draw boxes to scale, and the data
table's grid, whose cells don't look like fields to someone who has just two rows to type. Styles
are switched by a plain select, since 24 tabs don't fit a phone, and a combobox would ask for
typing. The draft isn't an extra/code_view, which wraps either all of its lines or none.
