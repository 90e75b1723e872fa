# Reviews

## 2027-01-08, at a036fb7

I drove the built page in Chromium, with real fonts and edited copies of them.

- I changed widths and removed characters at random in 41 fonts, and set the samples again with
  HarfBuzz. The three figures and the notes' example agreed every time.
- I chose examples for one font and a family, through edits, reloads, two tabs and a new comparison,
  and at 360 px. I tried style names with `&`, `#`, `%` and `+`, the 5% limit from both sides,
  extreme numbers, files cut short, and a full storage.
- 24 styles with thousands of changes each stayed quick, and so did a font of 39,000 characters. The
  slowest step took 17 s: opening Advice with all of that font's rows refused by a wrong old file.
- I didn't try variable fonts, inserted glyphs, data saved by earlier versions, or other browsers.

### Bugs

**1. Opening the wrong old file and going back can make the advice milder, or the example false.**
The old file is Liberation Serif Regular 1.070. In the new one, hhea's line gap goes from 87 to 0,
and the Windows ascent from 1825 to 1975. Compare them, and the advice is a new family name, since
lines are 6.6% taller. Now open the new file under "Old file" by mistake, and then the right old
file again.

- Right: the same advice as before. Neither file nor any answer was changed, and README.md offers
  going back to the first old file as a way to get the advice back.
- Seen: "Update with a warning", with "Lines are 2.6% taller", and no caveat, also after a reload.
  The old line gap has become 87, though the step still says that it's from the Windows set. The
  notes give "Line height: 2355 → 2418", which is true of no set in these files.

The same steps spoil .notdef. Let the new file lose † and have a .notdef of 1400 in place of 748.
The notes first say that "† †" is 752 units longer, as HarfBuzz does. After the slip, "Width of
.notdef" is 748, and they say "552 units shorter", with the two versions' lines the wrong way round.
A 1400 that she typed herself is replaced in the same way, which README.md said couldn't happen.

**2. The example for a Hebrew pair doesn't have that pair, and doesn't break differently.** Tick
"Pair spacing", with DejaVu Sans as the old file or with none. Type alef (U+05D0) under Left and bet
(U+05D1) under Right, from 0 to −80.

- Right: an example with alef to the left of bet, or none. SPEC.md says that every example really
  breaks differently, and README.md makes no exception for text that runs from right to left.
- Seen: the example is U+05D0 U+05D1, twice. That's set with alef on the right, even in the draft.
  The notes call it "160 units shorter", and the page says that "it holds in your real font". With
  that pair in the font's kern table, HarfBuzz gives the example 5,757 units in both versions. It's
  the opposite order that loses 160.

### For the owner to decide

Each of these was seen, and may be deliberate. README.md names the limits behind all but the first
and the last.

1. **A renamed style or menu name is a quiet fix, with no caveat.** DejaVu Sans ExtraLight's name ID
   1 went from "DejaVu Sans Light" to "DejaVu Sans ExtraLight", and ID 16 stayed. Documents in apps
   that go by ID 1 would lose the font. Renaming Book to Regular is quiet too, for one file against
   one, though in a family Book would count as missing.
2. **A font's other scripts can hardly call for a new name.** With 64 Russian letters 250 units wider
   in Liberation Serif, the advice is a warning. A Russian paragraph that moves in all 100 columns
   only makes that 20%. A font with no lowercase, whose capitals are all 300 wider, gets a warning
   too, though the page does say that it set no sample.
3. **A Chinese paragraph is said to keep its breaks.** It has no spaces, so it's set as one line.
   With its commonest character 500 units wider, "Breaks move in 0 of 100 column widths".
4. **Contextual kerning can make an example false,** and the notes only rule out hyphenation and
   ligatures. In Liberation Serif with just one kerning rule, of −200 for a space between . and “,
   let e go from 909 to 949, and use the Novel at 152 pt. The notes move "her" to the next line, but
   by HarfBuzz it still fits.
5. **A comparison's changed width can end as a quiet fix.** With e 100 wider and g redrawn, untick
   the widths, and the notes say that no width has changed. A caveat is beside the advice, but not if
   the row was deleted first.
6. **Hinted widths and other scripts' pairs go unseen.** A changed hdmx is a quiet fix. One unit on
   A V and −400 on a Russian pair is "1 pair", with the caveat about Western European pairs.
7. **With a full storage, a reload brings back a comparison that she replaced.** For one font, a new
   family name went back to the earlier new file's quiet fix. The page says that it couldn't save,
   but nothing after the reload. README.md rules this out only for a family.

## 2027-01-08, a second review, at a4db554

The code is the same as above, so bugs 1 and 2 and that list stand, and the numbers go on from
theirs. I drove the released page in Chromium, and looked where the first review didn't.

- I inserted, swapped, copied and remapped glyphs at random, in 170 pairs of files. The page found
  nothing that takes room in 42, and HarfBuzz agreed on all of those.
- I saved a comparison with each of six earlier versions of the page, and a family with the last.
  Today's page gave the same advice and notes.
- I chose every column that moves, for one changed width in each of three fonts, and had Chromium
  lay out those 208 examples in the real files. All broke differently, and 206 just as printed.
- I tried variable fonts, 200 files with damaged tables, blocked storage, odd characters in her own
  text, and typing and deleting rows across the table's pages. Nothing panicked or was lost.
- I didn't try other browsers, a Windows app, or an .otf or variable font from a font editor. My
  variable fonts were Liberation Serif with fvar and HVAR added.

### Bugs

**3. A character that's gone from the Windows character map alone is a quiet fix.** The old file is
Liberation Serif Regular 1.070, whose cmap has a Unicode subtable (0, 3) and a Windows one (3, 1).
In the new file, shift g inside its width, and take é out of (3, 1) but leave it in (0, 3). That's
an easy slip when a font is edited as TTX, which lists each subtable separately.

- Right: anything but a quiet fix, since SPEC.md says that removing a character is never one.
  HarfBuzz sets the new file's é as .notdef, and Chromium takes it from another font. With é gone
  from the whole cmap, the page advises a new name. README.md names no such limit.
- Seen: only "Letter shapes" is ticked. The page says "Ship it as a quiet fix" and "No character was
  removed", with no caveat, and the notes say that text keeps its line breaks.

**4. After a large font is cut down, typing its new name takes minutes.** The old file is Liberation
Serif with blank glyphs added for 30,000 Chinese characters, and the new one keeps 3,000 of those.
Compare them, and on the Advice step type "Liberation Serif Lite" under "New family name".

- Right: a few seconds in all, since the name changes no measurement. With 27,000 widths changed in
  place of the removals, the same 21 keys take 9 s under "New version".
- Seen: 110 s, with the page frozen for 5 s at each key. A key in her own paragraph takes 3.5 s.
  With 13,000 removed, the name takes 31 s, and with DejaVu Sans cut down to Latin, 6 s.

**5. No line breaks after a dash that a digit follows, so an example can print the wrong lines.**
This one is small. In Liberation Serif Regular, let e go from 909 to 949, and use the Menu at 286 pt
in the notes.

- Right: the new version ends "Belgian pralines, 4– / 9 pm.", as Chromium sets it. That line takes
  58,367 of the column's 58,572 units. README.md says that lines break after dashes, and calls it
  proved that no line ends before a word that would have fitted. It makes no exception for digits,
  though the claim does.
- Seen: "Belgian pralines, / 4–9 pm.". The two versions do still break differently.

### For the owner to decide

Each of these was seen, and may be deliberate. README.md names the limits behind 9 and 11.

8. **Swapping the old and the new file makes a removal a quiet fix.** Version 2.000 lacks é, and is
   opened as the old file, with 1.070 as the new. The advice is a quiet fix that adds é, and nothing
   points out that the version went down. One font's notes are headed 1.070. A family's are headed
   2.001, which hides the slip.
9. **Turning "use typo metrics" on or off can be a quiet fix.** DejaVu Math TeX Gyre's hhea and typo
   sets both total 1,200, and its Windows set 4,266. With the bit cleared and g shifted, the notes
   say that no line height has changed. An app that uses the Windows set unless the bit is on would
   set lines 3.5 times as tall. I had none to try.
10. **One font's notes never name its style.** For Liberation Serif Bold, with e 40 wider, the example
    is under "Liberation Serif 1.070". A customer who sets it in the Regular finds that it breaks
    alike, even if the Regular's e grew as much.
11. **A change to a variable font's other weights can't call for a new name.** With e 300 wider at
    the Bold end alone, the advice is a warning, and says "The samples keep their line breaks". The
    same 300 in a static font moves 82% of the layouts. Dropping the Bold instance is a warning too,
    where a family's dropped style is a new name. The page never says that it set only the default.
12. **A character whose outline is deleted is a quiet fix.** With € left blank at its old width, the
    page says "No character was removed", though every price loses its sign.
13. **Changes to the rest of OS/2 go unseen.** A Bold that's now marked as a regular of weight 400 is
    a quiet fix. So is a font whose superscripts went from 70% of the em's width to 100%, and whose
    embedding is now forbidden.
