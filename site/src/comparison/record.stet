// What's kept of a comparison, apart from the answers that it filled in. She can't type over this.
import ./line_heights { HeightSource }
import ./renames { Rename }

// The family names in the two files. One is blank if its file has none.
pub data Families { before: Text = "", after: Text = "" }

pub data Comparison {
  // The fingerprint of the old file. Only an older save can lack this, or `found_pairs`.
  old_file: u32? = none,
  found_pairs: Bool? = none,
  // Where it took the heights from, though she may have typed over them since.
  height_source: HeightSource? = none,
  families: Families = Families {},
  renames: List<Rename> = [],
}
