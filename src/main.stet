// The command line of threadcount. Only this module reads and writes files.
import cli
import cores
import io
import system
import ./alignment { Demands }
import ./batch { Batch }
import ./canvas { Canvas }
import ./cloth
import ./exports
import ./grid { Dpi }
import ./layout
import ./matching
import ./pgm
import ./reading
import ./report
import ./roll
import ./roll_rules { keeps_matches }
import ./scan { Cells }
import ./weave { Survey, Tile, Weave }

// Maps the threads in X-rays of paintings, and suggests which canvases came from one roll.
type Command =
  | map(image: cli.File, MapOptions)         // measure the threads in one image
  | compare(images: Images, CompareOptions)  // look for canvases with the same bands
  // sort canvases into rolls, by their matches
  | rolls(images: Collection, CompareOptions, RollOptions)
  | samples(SampleOptions)  // save four simulated X-rays, at 300 dpi, to try the program on

data MapOptions {
  dpi: Dpi,        // the image's pixels per inch of canvas
  out: cli.File?,  // save the maps in this folder, as tables and pictures
}

type Images = List<cli.File> where it.size >= 2, "compare needs at least two images"
type Collection = List<cli.File> where it.size >= 2, "rolls needs at least two images"

data CompareOptions {
  dpi: List<Dpi>,  // pixels per inch of canvas: give it once, or once for each image in turn
  min_overlap: Centimeters = 10,  // the least clear weave that a match has to share
  min_score: Score = 5.0,  // lower it to see weaker matches, which may be chance
  out: cli.File?,  // save a picture of each match or roll in this folder
}

type Centimeters = u32 where it > 0
type Score = F64 where it >= 0.0, "can't be negative"

data RollOptions {
  // lay this match first and never set it aside, by its number in compare
  confirm: List<MatchNumber>,
}

type MatchNumber = Int where it >= 1

data SampleOptions {
  out: cli.File,  // the folder to save them in
}

Command is cli.Cli
MapOptions is cli.Cli { out as "--out FOLDER" }
CompareOptions is cli.Cli { min_overlap as "--min-overlap CM", out as "--out FOLDER" }
RollOptions is cli.Cli
SampleOptions is cli.Cli { out as "--out FOLDER" }

// Apart from saving its output, the only change that the program makes is to remove old pictures.
claim never uses files except [
  files.read,
  io.make_folders,
  io.save_with,
  io.save_new,
  remove_old_pictures,
]

claim never uses remove_old_pictures except [compare, sort_into_rolls]

const sample_dpi: Dpi = 300

// Each case holds the message for the user.
type Failure = bad_input(Text) | write_failed(Text)

// The image at this position on the command line, in a file that can be read in pieces.
data Source { position: Size, name: Text, path: Path, stat: system.Stat, survey: Survey }

// Measures the images, and returns what `keep` makes of each.
//
// An ordinary file is read in pieces. Anything else is read whole: a pipe, a file that changes
// meanwhile, or one that can't be read, which that reading then reports.
fn read_images<T: Owned + Copy>(
  files: [cli.File],
  dpis: [Dpi],
  keep: pure fn(Str, Survey, take Weave) -> T,
) -> List<T> {
  var kept = List.filled<T?>(files.size, none), sources = List<Source>()
  for i, file in files {
    found = open_source(i, file, dpis[i]) catch io.Error(_) { none }
    match take found {
      some(readable) => sources.push(readable)
      none => kept[i] = read_whole(file, dpis[i], keep)
    }
  }

  kept = read_in_pieces(sources, kept, keep)
  List.filled_by(files.size, i => kept[i].take() else read_whole(files[i], dpis[i], keep))
}

// Fills in `kept` for each source that's read to its end.
fn read_in_pieces<T: Owned + Copy>(
  sources: [Source],
  take kept: List<T?>,
  keep: pure fn(Str, Survey, take Weave) -> T,
) -> List<T?> {
  (_, filled) = cores.fold(
    batch.jobs(sources.map(source => source.survey), cores.count()),
    :any_order,
    (Batch.new(), kept),
    job => (job, read_tile(sources[job.image], job.tile) catch _ { none }),
    (edit progress, take done) => {
      (job, some(cells)) = done else return
      from = sources[job.image]
      if take progress.0.add(from.survey, job, cells) is some(whole) {
        progress.1[from.position] = keep(from.name, from.survey, whole.finish())
      }
    },
  )

  filled
}

fn open_source(position: Size, file: cli.File, dpi: Dpi) -> Source? {
  claim never panics

  path = file.path()
  stat = try io.stat(path)
  if stat.kind is not :file { return none }
  opened = io.open(path)
  first_bytes = try opened.read_exact(0, min(pgm.max_header_bytes, stat.size))
  survey = survey_of(file, first_bytes, try Size.of(stat.size), dpi) catch refusal {
    if opened.stat() != stat { return none }
    fail refusal
  }

  Source { position, name: file.text(), path, stat, survey }
}

fn survey_of(file: cli.File, first_bytes: [u8], file_size: Size, dpi: Dpi) -> Survey {
  claim if succeeds { result.header.end() == file_size }

  header = pgm.header_of(first_bytes, file_size) catch e {
    fail Failure.bad_input("{file.text()}: {e.message}")
  }

  Survey.new(header, dpi) catch weave.TooSmall(_) {
    fail Failure.bad_input("{file.text()}: at {dpi} dpi, it's under 1.25 cm wide or high")
  }
}

// Returns none, or fails, if the file isn't as it was when its header was read.
fn read_tile(source: Source, tile: Tile) -> Cells? {
  proved require source.survey.has(tile)

  // Whatever the file holds, and however it changes meanwhile, measuring it doesn't crash.
  claim never panics except [reading.out_of_range]

  file = io.open(source.path)
  cells = source.survey.measure(tile, (at, edit bytes) => {
    if file.read_at(at, edit bytes) < bytes.size { fail file.error(:changed) }
  })

  if file.stat() == source.stat { cells } else { none }
}

fn read_whole<T: Owned>(
  file: cli.File,
  dpi: Dpi,
  keep: pure fn(Str, Survey, take Weave) -> T,
) -> T {
  contents = read_until_damaged(file.path()) catch e { fail Failure.bad_input("{e}") }
  survey = survey_of(file, contents, contents.size, dpi)
  keep(file.text(), survey, survey.measure_all(contents, cores.count()).finish())
}

// Stops early once it has enough to refuse the file, which may be huge or have no end.
fn read_until_damaged(path: Path) -> List<u8> {
  claim never panics

  file = io.open(path)
  before = file.stat()
  var contents = List<u8>()
  while pgm.could_start_image(contents) and file.read_more(contents.size, edit contents) {}
  if before.kind is :file and file.stat() != before { fail file.error(:changed) }
  contents
}

fn print(text: Str) {
  io.with_stdout(add => add(text)) catch e {
    fail Failure.write_failed("the output is incomplete: {e}")
  }
}

// Saves the items side by side, since much of a save is spent waiting for the disk.
fn save_each<T>(folder: Path, items: [T], save: concurrent fn(T) fails io.Error) {
  {
    io.make_folders(folder)
    _ = cores.map(items, save)
  } catch e {
    fail Failure.write_failed("{e}")
  }
}

// Each kind is saved as KIND-N.png, and only by one command.
table Pictures | prefix: Str {
  matches      | "match-"
  rolls        | "roll-"
}

// Saves a numbered picture of each item, and then removes the pictures that an earlier run left.
fn replace_pictures<T>(
  folder: Path,
  kind: Pictures,
  items: [T],
  images: [cli.File],
  save: concurrent fn(Path, T) fails io.Error,
) {
  save_each(folder, List.filled_by(items.size, i => i), i => {
    name = "{kind.prefix}{i + 1}.png"
    save("{folder}/{name}", items[i])
  })

  remove_old_pictures(folder, kind, items.size, images)
}

// An earlier run's picture could pass for one of this run's.
fn remove_old_pictures(folder: Path, kind: Pictures, count: Size, images: [cli.File]) {
  {
    for entry in io.list(folder) {
      if entry.stat.kind is not :file or not is_surplus_picture(entry.name, kind, count) {
        continue
      }

      // An X-ray that was just compared isn't an old picture, whatever it's called.
      path: Path = "{folder}/{entry.name}"
      if not images.any(image => io.is_same_file(image.path(), path)) { io.remove(path) }
    }
  } catch e {
    fail Failure.write_failed("old pictures couldn't be removed: {e}")
  }
}

// Whether it's KIND-N.png, where N is above the count and has no leading zero. N may be too large
// for an Int.
fn is_surplus_picture(name: Str, kind: Pictures, count: Size) -> Bool {
  digits = name.strip_prefix(kind.prefix)?.strip_suffix(".png") else return false
  not digits.starts_with("0") and digits.parse_size_clamped() is some(rank) and rank > count
}

fn map(file: cli.File, options: MapOptions) {
  images = read_images([file], [options.dpi], (name, survey, take measured) => {
    (canvas.of(name, survey, measured, with_pictures: false), measured)
  })

  (summary, maps) = images[0]
  if options.out is some(folder) {
    path = folder.path()
    save_each(path, exports.map_files(), output => {
      io.save_with("{path}/{output.name()}", add => output.write(maps, add))
    })
  }

  print(report.map(summary))
}

fn read_canvases(files: [cli.File], options: CompareOptions) -> List<Canvas> {
  if options.dpi.size != 1 and options.dpi.size != files.size {
    fail Failure.bad_input("give --dpi once, or once for each of the {files.size} images")
  }

  dpis = if options.dpi.size == 1 { List.filled(files.size, options.dpi[0]) } else { options.dpi }
  read_images(files, dpis, (name, survey, take measured) => {
    canvas.of(name, survey, measured, with_pictures: options.out is not none)
  })
}

fn CompareOptions.demands(self) -> Demands {
  Demands { min_overlap: Int(@min_overlap) * grid.cells_per_cm, min_score: @min_score }
}

fn compare(files: [cli.File], options: CompareOptions) {
  // The matches are judged by the user's own limits. A profile has four points to the centimeter.
  claim before report.comparison(_, _, limits) {
    limits.min_overlap == 4 * options.min_overlap and identical(limits.min_score, options.min_score)
  }

  // Old pictures are only removed once this run's are saved, and only beyond its matches.
  claim before remove_old_pictures(_, kind, match_count, _) {
    kind is :matches
      and save_each returned _
      and last matching.find returned found
      and match_count == found.size
  }

  (canvases, demands) = (read_canvases(files, options), options.demands())
  matches = matching.find(canvases, demands)
  if options.out is some(folder) {
    replace_pictures(folder.path(), :matches, matches, files, (path, found) => {
      io.save_with(path, add => exports.write_match(canvases, found, add))
    })
  }

  print(report.comparison(canvases, matches, demands))
}

// Returns the positions of the matches with these numbers.
fn confirmed_matches(numbers: [MatchNumber], match_count: Size) -> Set<Size> {
  if numbers.first_where(number => number > match_count) is some(number) {
    total = match_count.with_noun("match", "matches")
    fail Failure.bad_input("--confirm {number} isn't a match's number: compare finds {total}")
  }

  Set.of(numbers.map(number => Size(number - 1)))
}

fn sort_into_rolls(files: [cli.File], options: CompareOptions, confirm: [MatchNumber]) {
  claim before report.collection(demands: limits) {
    limits.min_overlap == 4 * options.min_overlap and identical(limits.min_score, options.min_score)
  }

  // Nothing is reported or saved unless each confirmed match exists, and isn't set aside.
  claim before report.collection(laid: shown) { keeps_matches(shown, confirm) }
  claim before save_each(_, _, _) {
    last layout.of returned shown and keeps_matches(shown, confirm)
  }

  // Old pictures are only removed once this run's are saved, and only beyond its rolls.
  claim before remove_old_pictures(_, kind, roll_count, _) {
    kind is :rolls
      and save_each returned _
      and last roll.all_in returned found
      and roll_count == found.size
  }

  (canvases, demands) = (read_canvases(files, options), options.demands())
  matches = matching.find(canvases, demands)
  confirmed = confirmed_matches(confirm, matches.size)
  laid = layout.of(canvases, matches, confirmed, demands.min_overlap)

  // Only other confirmed matches can be in a confirmed one's way, and none of them may give way.
  if laid.first_set_aside(confirmed) is some(i) {
    fail Failure.bad_input("--confirm {i + 1} {report.misfit(laid.verdicts[i], canvases)}")
  }

  rolls = roll.all_in(laid, matches)
  if options.out is some(folder) {
    replace_pictures(folder.path(), :rolls, rolls, files, (path, shown) => {
      io.save_with(path, add => exports.write_roll(canvases, shown, add))
    })
  }

  print(report.collection(canvases, matches, confirmed, demands, laid, rolls))
}

// It won't replace a file, since one with the same name may be a real X-ray.
fn save_samples(folder: Path) {
  io.make_folders(folder)
  for (name, painting) in cloth.samples() {
    io.save_new("{folder}/{name}.pgm", pgm.encode(painting.x_ray(sample_dpi)))
  }
}

fn run(command: Command) {
  match command {
    :map(file, options) => map(file, options)
    :compare(files, options) => compare(files, options)
    :rolls(files, options, own) => sort_into_rolls(files, options, own.confirm)
    :samples(options) => save_samples(options.out.path()) catch e {
      fail Failure.write_failed("{e}")
    }
  }
}

fn report_error(exit_code: u8, message: Str) -> u8 {
  io.report(exit_code, "threadcount: {system.unquoted_line(message)}")
}

fn main() -> u8 {
  command = cli.read<Command>("threadcount") catch e { return cli.report(e) }
  run(command) catch failure {
    return match failure {
      :bad_input(message) => report_error(2, message)
      :write_failed(message) => report_error(3, message)
    }
  }

  0
}
