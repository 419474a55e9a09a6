// The job of marking a class: saves the teacher's page and the pupils', and prints the marks.
import io
import ./audit
import ./class_list
import ./maker
import ./marking
import ./page_folder { PageFolder }
import ./puzzle_id { PuzzleId }
import ./retry
import ./spot_map

pub fn run(id: PuzzleId, out: Path?, file: Path) {
  // Nothing is deleted, and the only file that's read is the class's.
  claim never uses files except [io.read_text, io.list_names, io.make_folders, io.save]
  claim before io.read_text(path, _) { path == file }

  // A file that's refused leaves nothing behind.
  claim before PageFolder.make(_, _) { class_list.parse returned _ }
  claim before PageFolder.save(_, _, _) { class_list.parse returned _ }

  // The class is marked against the audited puzzle that this seed makes.
  claim before marking.report(marked, _, _) {
    audit.is_sound(marked)
      and last maker.make(id.seed, id.lamp_count) returned made
      and identical(marked, made)
  }

  // A pupil's page gets that puzzle's floor, and the spots that were missed with their own lamps.
  claim before retry.draw(floor, pupil, missed, _) {
    last maker.make(id.seed, id.lamp_count) returned made
      and identical(floor, made.division)
      and marking.are_misses(missed, made, pupil.chosen)
  }

  pupils = class_list.parse(io.read_text(file))
  var folder = PageFolder.make(out, id)
  puzzle = maker.make(id.seed, id.lamp_count)
  miss_counts = marking.miss_counts(puzzle, pupils)
  folder.save(:spots, spot_map.draw(puzzle, miss_counts, id))
  for index, pupil in pupils {
    :misses(missed) = marking.mark(puzzle, pupil.chosen) else continue
    folder.save(:pupil(index + 1), retry.draw(puzzle.division, pupil, missed, id))
  }

  for line in marking.report(puzzle, pupils, id) { Console.print(line) }
  folder.report_out_of_date()
}
