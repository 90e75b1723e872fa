# Reviews

## 2027-01-08, at a036fb7

I drove the built page in Chromium, with real fonts and edited copies of them.

- I changed widths and removed characters at random in 41 fonts, and set the samples again with
  HarfBuzz. The three figures and the notes' example agreed every time.
- I chose examples for one font and a family, through edits, reloads, two tabs and a new comparison,
  and at 360 px. I tried style names with `&`, `#`, `%` and `+`, the 5% limit from both sides,
  extreme numbers, files cut short, and a full storage.
- 24 styles with thousands of changes each stayed quick, and so did a font of 39,000 characters. The
  slowest step took 17 s: opening Advice with all of that font's rows refused by a wrong old file.
- I didn't try variable fonts, inserted glyphs, data saved by earlier versions, or other browsers.

### Bugs

**1. Opening the wrong old file and going back can make the advice milder, or the example false.**
The old file is Liberation Serif Regular 1.070. In the new one, hhea's line gap goes from 87 to 0,
and the Windows ascent from 1825 to 1975. Compare them, and the advice is a new family name, since
lines are 6.6% taller. Now open the new file under "Old file" by mistake, and then the right old
file again.

- Right: the same advice as before. Neither file nor any answer was changed, and README.md offers
  going back to the first old file as a way to get the advice back.
- Seen: "Update with a warning", with "Lines are 2.6% taller", and no caveat, also after a reload.
  The old line gap has become 87, though the step still says that it's from the Windows set. The
  notes give "Line height: 2355 → 2418", which is true of no set in these files.

The same steps spoil .notdef. Let the new file lose † and have a .notdef of 1400 in place of 748.
The notes first say that "† †" is 752 units longer, as HarfBuzz does. After the slip, "Width of
.notdef" is 748, and they say "552 units shorter", with the two versions' lines the wrong way round.
A 1400 that she typed herself is replaced in the same way, which README.md said couldn't happen.

**2. The example for a Hebrew pair doesn't have that pair, and doesn't break differently.** Tick
"Pair spacing", with DejaVu Sans as the old file or with none. Type alef (U+05D0) under Left and bet
(U+05D1) under Right, from 0 to −80.

- Right: an example with alef to the left of bet, or none. SPEC.md says that every example really
  breaks differently, and README.md makes no exception for text that runs from right to left.
- Seen: the example is U+05D0 U+05D1, twice. That's set with alef on the right, even in the draft.
  The notes call it "160 units shorter", and the page says that "it holds in your real font". With
  that pair in the font's kern table, HarfBuzz gives the example 5,757 units in both versions. It's
  the opposite order that loses 160.

### For the owner to decide

Each of these was seen, and may be deliberate. README.md names the limits behind all but the first
and the last.

1. **A renamed style or menu name is a quiet fix, with no caveat.** DejaVu Sans ExtraLight's name ID
   1 went from "DejaVu Sans Light" to "DejaVu Sans ExtraLight", and ID 16 stayed. Documents in apps
   that go by ID 1 would lose the font. Renaming Book to Regular is quiet too, for one file against
   one, though in a family Book would count as missing.
2. **A font's other scripts can hardly call for a new name.** With 64 Russian letters 250 units wider
   in Liberation Serif, the advice is a warning. A Russian paragraph that moves in all 100 columns
   only makes that 20%. A font with no lowercase, whose capitals are all 300 wider, gets a warning
   too, though the page does say that it set no sample.
3. **A Chinese paragraph is said to keep its breaks.** It has no spaces, so it's set as one line.
   With its commonest character 500 units wider, "Breaks move in 0 of 100 column widths".
4. **Contextual kerning can make an example false,** and the notes only rule out hyphenation and
   ligatures. In Liberation Serif with just one kerning rule, of −200 for a space between . and “,
   let e go from 909 to 949, and use the Novel at 152 pt. The notes move "her" to the next line, but
   by HarfBuzz it still fits.
5. **A comparison's changed width can end as a quiet fix.** With e 100 wider and g redrawn, untick
   the widths, and the notes say that no width has changed. A caveat is beside the advice, but not if
   the row was deleted first.
6. **Hinted widths and other scripts' pairs go unseen.** A changed hdmx is a quiet fix. One unit on
   A V and −400 on a Russian pair is "1 pair", with the caveat about Western European pairs.
7. **With a full storage, a reload brings back a comparison that she replaced.** For one font, a new
   family name went back to the earlier new file's quiet fix. The page says that it couldn't save,
   but nothing after the reload. README.md rules this out only for a family.
