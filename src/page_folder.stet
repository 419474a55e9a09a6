// Names one puzzle's pages, saves them in a folder, and finds those that an earlier marking left.
import io
import markup
import ./messages
import ./puzzle_id { PuzzleId }

// A pupil's number is their place in the class file, from 1.
pub type Page = sheet | key | hint | spots | pupil(Int)

fn file_stem(id: PuzzleId) -> Text { "shop-{id.seed}-{id.lamp_count}-lamps" }

fn file_name(stem: Str, page: Page) -> Text {
  match page {
    :sheet => "{stem}-puzzle.svg"
    :key => "{stem}-key.svg"
    :hint => "{stem}-hint.svg"
    :spots => "{stem}-spots.svg"
    :pupil(number) => "{stem}-pupil-{number}.svg"
  }
}

// The number of the pupil whose page would be saved under just this name.
fn pupil_number(stem: Str, name: Str) -> Int? {
  digits = try name.strip_prefix("{stem}-pupil-")
  number = try digits.trim_suffix(".svg").parse_digits(10)
  if number >= 1 and name == file_name(stem, :pupil(number)) { number } else { none }
}

pub type PageFolder { path: Path, stem: Text, saved_pupils: Set<Int> = Set() }

// Makes the folder if it's missing. With none, the pages go in the working folder.
pub fn PageFolder.make(out: Path?, id: PuzzleId) -> PageFolder {
  if out is some(path) { io.make_folders(path) }
  PageFolder { path: out else ".", stem: file_stem(id) }
}

pub fn PageFolder.save(edit self, page: Page, picture: Html) {
  name = file_name(@stem, page)
  io.save("{@path}/{name}", picture.xml())
  Console.print("Saved {name}")
  if page is :pupil(number) { @saved_pupils.add(number) }
}

// Names the pupils' pages that are in the folder, and that this run hasn't saved.
pub fn PageFolder.report_out_of_date(self) {
  names = io.list_names(@path) catch e {
    messages.warn("couldn't look for pages that are out of date: {e}")
    return
  }

  for number in names.filter_map(name => pupil_number(@stem, name)).sorted() {
    if @saved_pupils.has(number) { continue }
    Console.print("Out of date: {file_name(@stem, :pupil(number))}")
  }
}
