// The interview so far. It's kept in the browser, so a reload loses nothing.
import router
import storage
import ./comparison/comparing { compare_one_font }
import ./family/family { Family }
import ./family/judging { assess_family }
import ./family/opening { compare_sides, compare_styles, leave_family, open_old_side }
import ./family/roster { Side }
import ./interview/answers { Answers }
import ./interview/assessment { assess, assess_one_font }
import ./interview/interview { Interview }
import ./older_saves { last_opened }
import ./opentype/font_file { FontFile }

const file_key = "old-file"

// A browser that refuses all access never finishes.
const longest_erasing = 2s

pub var is_erasing = false

live saved = storage.slot("answers", Interview {})
live saved_file = storage.slot<FontFile?>(file_key, none)

// A family's would overflow the slots, and typing in one style mustn't save all the others again.
live family_files = storage.records<FontFile>("family-files")
live style_answers = storage.records<Answers>("style-answers")

pub live interview = @saved.value

// These stand apart so that typing a name doesn't judge every style again.
live opened_file = @interview.font.basics.opened_file
pub live customers = @interview.customers
pub live roster = @interview.open_family()

pub live family = @roster.map(roster => Family {
  roster,
  old_files: @family_files.all,
  answers: @style_answers.all,
  customers: @customers,
})

pub live family_assessment = @family.map(it => assess_family(it))

pub live is_loading =
  @roster is not none and (@family_files.is_loading or @style_answers.is_loading)

// The styles that she can switch between, and the one that's showing, which is in the address.
pub live styles: List<Text> = @family.map(it => it.answered()) else []
live wanted_style = router.query("style")
pub live style: Text? = @styles.first_where(it => it == @wanted_style) else @styles.first()
pub live style_version: Text? = @roster?.before.get(@style else "")?.version

// In a family, these are the showing style's.
pub live answers = if @roster is none { @interview.font } else { shown_answers() else Answers {} }
pub live old_file = if @roster is none { @lone_file } else { shown_file() }

pub live assessment = if @roster is none {
  assess_one_font(@interview, @old_file?.font)
} else {
  assess(@answers, @customers, @old_file?.font)
}

live lone_file = last_opened(@opened_file, @saved_file.value)

// A file that she chose to forget leaves a saved none, and one that couldn't be saved doesn't.
pub live has_lost_file = @roster is none
  and @opened_file is not none
  and @lone_file is none
  and @saved_file.found is not some(none)

pub live has_old_files = not old_files().is_empty()

fn shown_answers() -> Answers? { (try @family).answers_of(try @style) }

fn shown_file() -> FontFile? { (try @family).old_file(try @style) }

// The old files that she opened last, or none of them if any is lost.
pub fn old_files() -> List<FontFile> {
  if @family is some(family) { return family.opened_files() }
  if @lone_file is some(file) { [file] } else { [] }
}

// In a family, it changes the showing style's answers.
pub fn update_answers(change: pure fn(edit Answers)) {
  if @roster is none { return @saved.change(it => change(edit it.font)) }
  if @style is some(style) and @roster?.answers_key(style) is some(name) {
    @style_answers.change(name, change)
  }
}

pub fn update_interview(change: pure fn(edit Interview)) { @saved.change(change) }

pub fn start_with(fresh: Interview) {
  @saved.set(fresh)
  forget_old_file()
  keep_files(Map())
  keep_answers(Map())
}

pub fn use_old_file(file: FontFile) {
  erase_saved_file()
  keep_files(Map())
  @saved.change(it => {
    leave_family(edit it)
    it.describe_font(file)
  })

  @saved_file.set(copy file)
}

pub fn use_comparison(before: FontFile, after: FontFile) {
  if @roster is not none { use_old_file(before) }
  @saved.change(it => it = compare_one_font(it, before, after))
  keep_answers(Map())
}

// The files are under their `file_key`s.
pub fn use_old_side(opened: Side, files: Map<Text, FontFile>) {
  if @roster is not none and @roster?.opened != opened {
    keep_files(Map())
    await finish_erasing(() => @family_files.is_saved)
  }

  forget_old_file()
  @saved.change(it => open_old_side(edit it, opened))
  keep_files(files)
}

pub fn use_new_side(before: Side, after: Side, files: Map<Text, FontFile>) {
  found = compare_styles(compare_sides(@interview, before, after), @family_files.all, files)
  if not @style_answers.all.is_empty() {
    keep_answers(Map())
    await finish_erasing(() => @style_answers.is_saved)
  }

  @saved.change(it => it = compare_sides(it, before, after))
  keep_answers(found)
}

// Records that change together are saved all or none. So what she has replaced is erased first, or
// with a full storage, a reload would bring back the advice on it.
fn finish_erasing(is_done: fn() -> Bool) {
  @is_erasing = true
  on_exit(() => @is_erasing = false)
  await race(() => await until is_done(), () => await sleep(longest_erasing))
}

pub fn forget_old_file() {
  erase_saved_file()
  @saved_file.set(none)
}

// This works even if the storage is full, so a save that fails can't leave the earlier file there.
fn erase_saved_file() { _ = Storage.set(:local, file_key, none) }

fn keep_files(files: Map<Text, FontFile>) {
  for name in @family_files.all.keys() + @family_files.unreadable { @family_files.remove(name) }
  for name, file in files { @family_files.set(name, file) }
}

fn keep_answers(all: Map<Text, Answers>) {
  for name in @style_answers.all.keys() + @style_answers.unreadable { @style_answers.remove(name) }
  for name, answers in all { @style_answers.set(name, answers) }
}
